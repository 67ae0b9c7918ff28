// One take, and the account of where each of its samples went.
import ./card { Bytes }
import ./copies { Copies, Destination }
import ./refusal { Refusal }
import ./samples { Sample }
import ./stated
import ./timecode { Generator }
import ./tracks { Tracks }

const max_marks = 999

// It takes more than a day on a card that can't keep up to make this many.
const max_pieces = 50_000

// A slow mirror mustn't use up the last of them, which are left for swaps and faults.
const reserved_pieces = 1_000

// A note ends a line of a listing, so it mustn't be able to start another.
pub type Note = Text where it.size <= 200 and it.chars.all(c => may_be_in_note(c))

// Hebrew and Arabic need the marks that set the direction of text, and those can't end a line.
fn may_be_in_note(c: Char) -> Bool {
  not c.is_unsafe_to_print()
    or Int(c) is 0x061C | 0x200E | 0x200F | 0x202A..=0x202E | 0x2066..=0x2069
}

// These are all the characters that Unicode or a common library ends a line at.
pub proof fn note_is_one_line(note: Note) {
  claim every c in note.chars {
    Int(c) is not 0x0A..=0x0D | 0x1C..=0x1E | 0x85 | 0x2028 | 0x2029
  }
}

pub data Mark { sample: Sample, note: Note }

// Why samples didn't leave the buffer in time.
pub type Loss = no_card | slow_card

pub type Place = on_cards(Copies) | in_buffer | lost(Loss)

// The samples from `from` up to, but not including, `to`.
pub data Piece { from: Sample, to: Sample, place: Place }

// The pieces run from `start` to `end`, with no gap, no overlap and none that's empty.
pub spec fn meet_exactly(pieces: [Piece], start: Int, end: Int) -> Bool {
  if pieces.size == 0 { return start == end }
  pieces[0].from == start
    and pieces[pieces.size - 1].to == end
    and (every piece in pieces { piece.from < piece.to })
    and every i in 1..pieces.size { pieces[i - 1].to == pieces[i].from }
}

// Samples leave the buffer in order. Those before `settled` have left it, and are in `history`.
pub type Take {
  pub readonly number: Int,
  pub readonly tracks: Tracks,
  pub readonly generator: Generator,
  pub readonly start: Sample,
  pub readonly rolled_at: Sample,  // The samples before this one are the prerecord.
  pub readonly settled: Sample,
  pub readonly end: Sample,
  history: List<Piece> = [],

  // Every command copies the takes that aren't finished, so the copies share their notes.
  pub readonly marks: Frozen<List<Mark>> = Frozen.of([]),
}
  claim @start <= @settled <= @end and @tracks.sample_size() > 0
  claim meet_exactly(@history, @start, @settled)

  claim every method { @continues(old self) }

  // Sound only leaves the buffer by being written or lost.
  claim every pub method except [write_to, lose] { @history == old @history }

// It's the same take, later on. Each piece that was saved or lost is still listed that way.
pub spec fn Take.continues(self, before: Take) -> Bool {
  @number == before.number
    and @tracks == before.tracks
    and @generator == before.generator
    and @start == before.start
    and @rolled_at == before.rolled_at
    and @end >= before.end
    and @history.size >= before.history.size
    and every i, was in before.history {
      @history[i].from == was.from and @history[i].to >= was.to and @history[i].place == was.place
    }
}

// All the samples that have left the buffer since `before` are listed in this place.
spec fn Take.has_settled_in(self, place: Place, before: Take) -> Bool {
  @settled == before.settled
    or (@history.last() is some(last) and last.from <= before.settled and last.place == place)
}

pub fn Take.new(
  number: Int,
  tracks: Tracks,
  generator: Generator,
  start: Sample,
  rolled_at: Sample,
) -> Take {
  require tracks.sample_size() > 0 and start <= rolled_at

  Take { number, tracks, generator, start, rolled_at, settled: start, end: rolled_at }
}

// How many of its samples are still in the buffer.
pub fn Take.buffered(self) -> Int { @end - @settled }

pub spec fn Take.space_needed(self) -> Int { (@end - @settled) * @tracks.sample_size() }

pub fn Take.buffered_bytes(self) -> Int {
  claim result == @space_needed()

  @buffered() * @tracks.sample_size()
}

pub fn Take.pieces(self) -> List<Piece> {
  claim meet_exactly(result, @start, @end)

  // It lists what was saved or lost just as that was noted, and all the rest as buffered.
  claim @history.is_prefix_of(result)
  claim every i in @history.size..result.size { result[i].place is :in_buffer }

  if @buffered() == 0 { return @history }
  @history + [Piece { from: @settled, to: @end, place: :in_buffer }]
}

// The entries that it has in the log: itself, its marks and the pieces that have left the buffer.
pub fn Take.entry_count(self) -> Int { 1 + @marks.size + @history.size }

pub fn Take.is_too_fragmented(self) -> Bool {
  claim result == (@history.size >= stated.max_pieces)

  @history.size >= max_pieces
}

pub fn Take.is_short_of_pieces(self) -> Bool { @history.size >= max_pieces - reserved_pieces }

pub fn Take.record_until(edit self, end: Sample) {
  require end >= @end

  @end = end
}

// Marks the moment that the take has reached, and returns the mark's number.
pub fn Take.mark(edit self, note: Note) -> Int {
  if @marks.size >= max_marks { fail Refusal.too_many_marks }
  mark = Mark { sample: @end, note }
  @marks.edit_value(marks => marks.push(mark))
  @marks.size
}

// Moves as many whole samples to the cards as each has space for and `budget` allows, and returns
// how many that was.
pub fn Take.write_to(edit self, edit cards: Destination, edit budget: Bytes) -> Int {
  // Each card is charged for exactly the samples that left the buffer.
  claim cards.has_taken((@settled - old @settled) * @tracks.sample_size(), old cards)
  claim cards.has_taken((old self).space_needed() - @space_needed(), old cards)

  // The result counts them, and the budget pays for them.
  claim result == @settled - old @settled
    and result >= 0
    and old budget - budget == result * @tracks.sample_size()
  claim cards.has_taken(old budget - budget, old cards) and budget <= old budget

  // They're listed on those cards.
  claim @has_settled_in(:on_cards(cards.copies()), old self)

  // Each card remembers this take if it got any of its sound, and otherwise stays as it was.
  claim if result > 0 {
    cards.card.uncopied_take == max((old cards).card.uncopied_take, @number)
      and cards.mirror?.uncopied_take
        == (old cards).mirror.map(was => max(was.uncopied_take, @number))
  } else {
    cards == old cards
  }

  // It only leaves sound behind if another sample wouldn't fit.
  claim @buffered() == 0 or min(budget, cards.free()) < @tracks.sample_size()

  sample_size = @tracks.sample_size()
  count = min(@buffered(), min(budget, cards.free()) / sample_size)
  cards.write(count * sample_size, @number)
  budget -= count * sample_size
  @settle(count, :on_cards(cards.copies()))
  count
}

// Gives up as many as `left` of the oldest buffered samples, and counts them off.
pub fn Take.lose(edit self, edit left: Size, loss: Loss) {
  claim @space_needed() <= (old self).space_needed()
  claim @has_settled_in(:lost(loss), old self)

  count = min(@buffered(), left)
  left -= count
  @settle(count, :lost(loss))
}

// Records where the oldest `count` buffered samples went.
fn Take.settle(edit self, count: Int, place: Place) {
  require 0 <= count <= @buffered()

  if count == 0 { return }
  from = @settled
  @settled += count
  if edit @history.last() is some(last) and last.place == place {
    last.to = @settled
  } else {
    @history.push(Piece { from, to: @settled, place })
  }
}
