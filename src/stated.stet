// The figures that README.md and NOTES.md state, for claims and tests alone.
//
// The code has constants of its own. If a claim used one of those, a slip in it would change both
// the code and the claim, and they would still agree. So don't work either set out from the other.

pub const second = 48_000            // in samples
pub const write_interval = 4_800     // The 100 ms of sound that arrives between two writes.
pub const full_buffer = 30 * second  // Only a prerecord stretches the buffer past this.
pub const extra_loss = 5 * second    // What a slow card costs on top of the overflow.

pub const track_count = 8
pub const bytes_per_track = 3
pub const widest_sample = 24  // A card is full when it has fewer bytes free than this.
pub const spare_bytes = 23    // The most that a full card can have left unused.

pub const max_pieces = 50_000
