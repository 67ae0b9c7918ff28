# Notes

## Open questions
- **May quiet apps fill the server?** For now they may, by rule 11. If a faulty app keeps opening connections and never closes them, a newcomer gets `server_full` once the machine's limit is reached, and can't send `STOP`. The alternative is to give it the place of a connection that has never sent anything.

## Rules that must always hold
1. The pieces of my take meet exactly, from its first sample to its last. Any span that was lost is listed, in its place.
2. No sample is recorded twice, in one take or in two.
3. A card that's being written can't be erased.
4. The remaining time is for the tracks that are armed now, and I can always record at least that long before the space runs out.
5. A card that fills, fails or stalls costs me no sound while the other card can keep up. A card can keep up if it's in a slot, hasn't failed, has room for what's in the buffer and still to come, and writes 144kB a second for each track of the widest take that's rolling or draining. Two cards that are that fast can pool their room.
6. My take begins with the seconds before I pressed the button.
7. A timecode names exactly one frame of the day, and a take's timecodes never jump.
8. A command that gets `ERR` has changed nothing.
9. Sound of a take that isn't done is never erased, unless its card has been out of the recorder since that sound was written.
10. When no card is writing anything, or no take is rolling, I lose only the sound that doesn't fit the buffer.
11. An app that's connected can send `STOP` and get its reply, however long it has been quiet.

## Other rules
- `ARM` and `CLOCK` are refused during a take. Each take keeps the tracks and the clock that it rolled with, and the clock is counted back over its prerecord.
- The clock starts at 00:00:00:00 and 25 frames a second, and wraps at midnight.
- A prerecord never reaches into the last take, or back before one of its tracks was armed. So arming one more track cuts the whole take's prerecord. A track that isn't in the take never shortens it.
- A new take can roll while earlier ones drain. They share the buffer, and the oldest sound is written first.
- Buffered sound waits for a card for as long as it isn't pushed out, even after its take has stopped.
- Writing starts in slot A if it can, and stays in a slot until its card can't be written. A card is full when it has fewer than 24 bytes free.
- Once sound has waited over 20 seconds, writing moves to the other card if that one is faster.
- After each write, sound beyond the buffer's 30 seconds is lost, oldest first. If a take is rolling, the write saved some sound and a card can still be written, 5 more seconds go with it, so that a slow card leaves usable pieces. But if the write saved a full 100 ms of sound and a card can still be written, nothing is lost, so a prerecord can stretch the buffer to 40 seconds.
- A card counts as being written from `ROLL` until the buffer has drained, if it's the one that writing has reached, and isn't full or failed. It can still be ejected, and keeps what it holds.
- A failed card keeps what it held, and can't be erased.
- `ERASE` gets `take_not_done` if the card has taken sound of a rolling or draining take since it was last ejected. Every other refusal comes first. Putting the card back, in either slot, stands for having copied it, and sound of a take that's done protects nothing.
- The remaining time is rounded down, and holds back 23 bytes on each card. Between takes it holds back a full prerecord too. It's 0 with no track armed, and takes no account of a card's speed.
- The quotas are 999 cards of up to 1000TB, 999 marks in a take, 100 stopped takes in the buffer, and a century of `SIM WAIT`.
- `ROLL` and `MARK` are refused once there are 200,000 takes, pieces and marks in all. Only a restart clears them.
- A take stops by itself at 50,000 pieces, which takes over a day on a card that can't keep up. A draining take may go past that.
- Silence between commands never closes a connection. That goes for one that hasn't sent a command yet too, even if the server is full.
- A line that's empty or holds only white space, ASCII or not, gets `blank_line`, and the connection stays open. Like any line, it's too long if it's over 256 bytes.
- There's no sign-in, and nothing outlives the server. Each start is a new recorder with empty slots.
