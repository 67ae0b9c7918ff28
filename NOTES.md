# Notes

## Open questions
- **May a card be erased while it holds an earlier piece of the take that's still rolling?** For now it may, as long as the recorder isn't writing to it, since that's how two cards carry a take that's longer than both. The piece is then listed as erased. That goes for the only card too, once it's full, so one `ERASE` can wipe all of a take that's still rolling. The alternative is to refuse until the take is done.
- **May a prerecord take the buffer past its 30 seconds?** For now it may, while a card keeps up. Rules 5 and 6 can't both hold otherwise, if I roll just after a fresh card has begun to drain a full buffer.
- **Should arming one more track cut the prerecord of the others?** For now it does, since a take has all of its tracks from its first sample. The alternative is to start the new track with silence.
- **Should a slow card cost 5 more seconds even if it has stalled, or the take has stopped?** For now it does, so a take that stops one sample over the buffer loses 5 seconds. The alternative is to give those up only while a card is writing part of a rolling take.
- **May the server hang up on an app that's silent during a take?** For now it does after a minute, so an app has to poll, or connect again to send `STOP`. The alternative is a longer limit, or none.
- **May a take stop by itself at 50,000 pieces?** For now it does, and its listing doesn't say why. The alternative is to roll on and list the rest as lost. The quota doesn't hold once a take has stopped, so a caller who keeps switching cards as it drains can make more, and each 50,000 add about 0.4 ms to every command until it's done.
- **Does a card that fails lose what it already held?** For now it doesn't. It only stops taking writes.
- **Do callers sign in?** The spec has no accounts, so anyone who can reach the port can work the recorder.
- **Should takes outlive the server?** For now they don't. Each start is a new recorder with empty slots.

## Rules that must always hold
1. The pieces of my take meet exactly, from its first sample to its last. Any span that was lost is listed, in its place.
2. No sample is recorded twice, in one take or in two.
3. A card that's being written can't be erased.
4. The remaining time is for the tracks that are armed now, and I can always record at least that long before the space runs out.
5. A card that fills, fails or stalls costs me no sound while the other card can keep up. A card can keep up if it's in a slot, hasn't failed, has room for what's in the buffer and still to come, and writes 144kB a second for each track of the widest take that's rolling or draining. Two cards that are that fast can pool their room.
6. My take begins with the seconds before I pressed the button.
7. A timecode names exactly one frame of the day, and a take's timecodes never jump.
8. A command that gets `ERR` has changed nothing.

## Other rules
- `ARM` and `CLOCK` are refused during a take. Each take keeps the tracks and the clock that it rolled with, and the clock is counted back over its prerecord.
- The clock starts at 00:00:00:00 and 25 frames a second, and wraps at midnight.
- A prerecord never reaches into the last take, or back before one of its tracks was armed. A track that isn't in the take never shortens it.
- A new take can roll while earlier ones drain. They share the buffer, and the oldest sound is written first.
- Buffered sound waits for a card for as long as it isn't pushed out, even after its take has stopped.
- Writing starts in slot A if it can, and stays in a slot until its card can't be written. A card is full when it has fewer than 24 bytes free.
- Once sound has waited over 20 seconds, writing moves to the other card if that one is faster.
- After each write, sound beyond the buffer's 30 seconds is lost, oldest first. If a card is being written, 5 more seconds go with it, so that a slow card leaves usable pieces. But if that card has just taken a full 100 ms of sound, nothing is lost, so a prerecord can stretch the buffer to 40 seconds.
- A card counts as being written from `ROLL` until the buffer has drained, if it's the one that writing has reached, and isn't full or failed. It can still be ejected, and keeps what it holds.
- A failed card can't be erased.
- The remaining time is rounded down, and holds back 23 bytes on each card. Between takes it holds back a full prerecord too. It's 0 with no track armed, and takes no account of a card's speed.
- The quotas are 999 cards of up to 1000TB, 999 marks in a take, 100 stopped takes in the buffer, and a century of `SIM WAIT`.
- `ROLL` and `MARK` are refused once there are 200,000 takes, pieces and marks in all. Only a restart clears them.
- A take stops by itself at 50,000 pieces, which takes over a day on a card that can't keep up.
