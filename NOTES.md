# Notes

## Rules that must always hold
1. The pieces of my take meet exactly, from its first sample to its last. Any span that was lost is listed, in its place.
2. No sample is recorded twice, in one take or in two. A second copy isn't a repeat: each sample is still in one piece of one take.
3. A card that's being written can't be erased.
4. The remaining time is for the tracks that are armed now, and I can always record at least that long before the space runs out.
5. A card that fills, fails or stalls costs me no sound while the other card can keep up. A card can keep up if it's in a slot, hasn't failed, has room for what's in the buffer and still to come, and writes 144kB a second for each track of the widest take that's rolling or draining. With mirroring off, two cards that are that fast can pool their room.
6. My take begins with all of the prerecord that I set, as far back as its tracks were armed and the last take allows.
7. A timecode names exactly one frame of the day, and a take's timecodes never jump.
8. A command that gets `ERR` has changed nothing.
9. Sound of a take that isn't done is never erased, unless its card has been out of the recorder since that sound was written.
10. When no card is writing anything, or no take is rolling, I lose only the sound that doesn't fit the buffer.
11. An app that's connected can send `STOP` and get its reply, however long it has been quiet.
12. With mirroring on, a card that can keep up throughout a take is written all of it, whatever the other card does.
13. Mirroring never costs me sound while either card alone can keep up, and I can always record for the remaining time shown.
14. A piece is listed as saved on exactly the cards that still hold it, so destroying one card never takes away sound that two held.
15. When no card is writing anything, a stall costs me no more sound than it lasts, at 100 ms for each missed write.
16. No reply waits for a later command.
17. A note can never start another line of a listing.

## Other rules
- `ARM` and `CLOCK` are refused during a take. Each take keeps the tracks and the clock that it rolled with, and the clock is counted back over its prerecord.
- The clock starts at 00:00:00:00 and 25 frames a second, and wraps at midnight.
- A prerecord never reaches into the last take, or back before one of its tracks was armed. So arming one more track cuts the whole take's prerecord. A track that isn't in the take never shortens it.
- A new `PRERECORD` setting applies in full at the next `ROLL`, however recently it was set.
- Sound has waited since it was heard, so a prerecord's length counts toward the 20 seconds below.
- A new take can roll while earlier ones drain. They share the buffer, and the oldest sound is written first.
- Buffered sound waits for a card for as long as it isn't pushed out, even after its take has stopped.
- A card is full when it has fewer than 24 bytes free.
- With mirroring off, writing starts in slot A if it can, and stays in a slot until its card can't be written. Once sound has waited over 20 seconds, writing moves to the other card if that one is faster.
- `MIRROR` gets `rolling` during a take, or else `draining` while one drains, even if it would change nothing. Going from on to off, writing starts again in slot A if it can. `ROLL` needs only one card either way.
- With mirroring on, each write puts the same samples on both cards, as many as both have the speed and room for. When one fills, fails or is ejected, the other carries on alone from the next sample, even partway through a write, with the speed that it has left. A card that becomes writable joins at the next write, and earlier sound is never copied to it.
- A mirrored card is fast enough if it has the speed of rule 5. A stopped take with no sound in it is done, so its tracks don't count. At any write where both cards are writable and fast enough, both are written, whatever the prerecord, their room, the sound's age or what came before. A card that was sitting out has then rejoined.
- Otherwise, with mirroring on, once sound has waited over 20 seconds, only the faster card is written, until a write empties the buffer or both are fast enough. Cards of equal speed stay together. The speeds are compared at each write, so a card that's too slow and is inserted meanwhile sits out too.
- Once a mirrored take that's rolling has 49,000 pieces, a card that's too slow for it sits out while the other is faster. That leaves 1,000 pieces for swaps and faults.
- After each write, the smaller of two amounts is lost, oldest sound first: what's beyond 30 seconds in the buffer, and what the write fell short of saving 100 ms. If either is zero or less, nothing is lost. That holds whether a take is rolling or not, and with or without a card that can be written. So a prerecord can stretch the buffer to 60 seconds, and in a stall it only shrinks toward 30 after `STOP`. A mirrored sample counts once.
- If sound is lost while a take is rolling, the write saved some and a card can still be written, 5 more seconds go with it, so that a slow card leaves usable pieces. They go at every such write, even in a stretched buffer.
- A card counts as being written from `ROLL` until the buffer has drained, if it's the one that writing has reached, and isn't full or failed. With mirroring on, every writable card in a slot counts, even one that's sitting out. It can still be ejected, and keeps what it holds.
- A failed card keeps what it held, and can't be erased. A destroyed card holds nothing, for good, and in every other way it's a failed card.
- A new piece begins when the set of cards taking sound changes, or when one of them has been erased. Which slot each is in doesn't matter, and pieces never merge afterward.
- A piece with no copy left is `destroyed` if any of its copies was, and otherwise `erased`. A copy that was erased before its card was destroyed counts as erased.
- `ERASE` gets `take_not_done` if the card has taken sound of a rolling or draining take since it was last ejected. Every other refusal comes first. Putting the card back, in either slot, stands for having copied it, and sound of a take that's done protects nothing. Each copy of mirrored sound is guarded separately.
- The remaining time is rounded down, and holds back 23 bytes on each card. Between takes it holds back a full prerecord too. It's 0 with no track armed, and takes no account of a card's speed.
- With mirroring on, the cards don't pool their room. `remaining` is worked out from the card with more room alone, and `mirror_remaining` from the one with less. That's 0 unless mirroring is on and both cards can be written.
- The quotas are 999 cards of up to 1000TB, 999 marks in a take, 100 stopped takes in the buffer, and a century of `SIM WAIT`.
- `ROLL` and `MARK` are refused once there are 200,000 takes, pieces and marks in all. Only a restart clears them.
- A take stops by itself at 50,000 pieces, which takes over a day on a card that can't keep up. A draining take may go past that.
- Silence between commands never closes a connection. That goes for one that hasn't sent a command yet too, even if the server is full. So quiet apps may fill the server, and a newcomer then gets `server_full`.
- When memory is short, a long listing may wait, or be refused with `server_full`.
- If an app sends several commands and hangs up without reading, those that the server has read still run. Any that were stuck behind an unread reply for a second or more don't.
- A line that's empty or holds only white space, ASCII or not, gets `blank_line`, and the connection stays open. Like any line, it's too long if it's over 256 bytes.
- There's no sign-in, and nothing outlives the server. Each start is a new recorder with empty slots.
