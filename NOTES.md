# Notes

## Rules that must always hold
A card can keep up if it's in a slot, hasn't failed, has room for what's in the buffer and still to come, and is fast enough. That means 144kB a second for each track of the widest take that isn't done.

1. The pieces of my take meet exactly, from its first sample to its last, and any span that was lost is listed in its place. No sample is in two pieces, in one take or in two.
2. My take begins with all of the prerecord that I set, as far back as its tracks were armed and the last take allows.
3. A timecode names exactly one frame of the day, and a take's timecodes never jump.
4. The remaining time is for the tracks that are armed now. With mirroring on or off, I can always record at least that long before the space runs out.
5. I lose no sound while either card can keep up, even if the other fills, fails or stalls. With mirroring off, two cards that are fast enough can pool their room. With it on, a card that can keep up throughout a take is written all of it.
6. When no card is writing anything, or no take is rolling, I lose only the sound that doesn't fit the buffer. When no card is writing anything, that's also no more than the stall lasts, at 100 ms for each missed write.
7. A card that's being written can't be erased. Nor can sound of a take that isn't done, unless its card has been out of the recorder since that sound was written.
8. A piece is listed as saved on exactly the cards that still hold it, so destroying one card never takes away sound that two held.
9. A command that gets `ERR` has changed nothing.
10. An app that's connected can send `STOP` and get its reply, however long it has been quiet. No reply waits for a later command.
11. A note can never start another line of a listing.

## Other rules
These are the ones that neither SPEC.md nor README.md gives.

### Takes
- `ARM` and `CLOCK` are refused during a take. Each take keeps the tracks and the clock that it rolled with, and the clock is counted back over its prerecord.
- The clock starts at 00:00:00:00 and 25 frames a second, and wraps at midnight.
- A new take can roll while earlier ones drain. They share the buffer, and the oldest sound is written first. It waits for a card for as long as it isn't pushed out.
- A stopped take with no sound in it is done, even behind one that's draining, so its tracks don't count toward the speed that a card needs.
- The remaining time is rounded down, and is 0 with no track armed.

### Cards
- A card is full when it has fewer than 24 bytes free.
- A failed card can't be erased. A destroyed card stays destroyed.
- A card counts as being written from `ROLL` until the buffer has drained, if it's the one that writing has reached, and isn't full or failed. With mirroring on, every writable card in a slot counts. It can still be ejected.
- Ejecting a card stands for having copied it, whichever slot it goes back in. Each copy of mirrored sound is protected separately.
- A new piece begins when the set of cards taking sound changes, or when one of them has been erased. Which slot each is in doesn't matter, and pieces never merge afterward.

### Which cards are written
- Sound has waited since it was heard, so a prerecord's length counts toward the 20 seconds.
- With mirroring off, writing starts in slot A if it can, and stays in a slot until its card can't be written. Once sound has waited over 20 seconds, writing moves to the other card if that one is faster.
- `MIRROR` gets `rolling` during a take, or else `draining` while one drains, even if it would change nothing. Going from on to off, writing starts again in slot A if it can.
- A mirrored write is as many samples as both cards have the speed and room for. If one fills partway through, the other carries on with the speed that it has left. A card that becomes writable joins at the next write, and earlier sound is never copied to it.
- A card that's sitting out rejoins once a write empties the buffer, or at any write where both cards are writable and fast enough. Cards of equal speed stay together. The speeds are compared at each write, so a card that's too slow and is inserted meanwhile sits out too.
- Once a mirrored take that's rolling has 49,000 pieces, a card that's too slow for it sits out while the other is faster. That leaves 1,000 pieces for swaps and faults.

### Losses
- Each write can overflow, whether or not a take is rolling or a card can be written, and a mirrored sample counts once. So in a stall, a stretched buffer only shrinks toward 30 seconds after `STOP`.
- A loss has the reason `slow_card` if a card can still be written after that write, and otherwise `no_card`. The 5 more seconds that can go with `slow_card` are there so that a slow card leaves usable pieces.

### Quotas
- The quotas are 999 cards of up to 1000TB, 999 marks in a take, 100 stopped takes in the buffer, and a century of `SIM WAIT`.
- `ROLL` and `MARK` are refused once there are 200,000 takes, pieces and marks in all. Only a restart clears them.
- It takes over a day on a card that can't keep up for a take to stop itself at 50,000 pieces. A draining take may go past that.

### Connections
- A quiet connection keeps its place in a full server, even if it hasn't sent a command yet. So quiet apps may fill the server, and a newcomer then gets `server_full`.
- When memory is short, a long listing may wait, or be refused with `server_full`.
- If an app sends several commands and hangs up without reading, those that the server has read still run. Any that were stuck behind an unread reply for a second or more don't, and nor may any behind a listing of over 64 kB.
- A line that holds only white space, ASCII or not, is blank. If it's over 256 bytes, it's too long instead.
