# Reviews

## 2027-01-07, at d0245a0
**No bug found.** All of this was tried on the built server:
- About 3,100 random shoots of 120 commands, with prerecords up to 30 seconds, mirroring, swaps, stalls, and cards at exactly the speed of the sound. After each command, a separate script checked the pieces, totals, timecodes, used space, remaining times, the buffer's bound, and rules 5, 6, 8, 9 and 12.
- 900 more with prerecords up to 10, beside the build from before the longer prerecord. Every reply was the same (rule 15).
- Huge and malformed numbers, durations and timecodes, notes in other scripts, the longest line, a line cut short, and an HTTP request.
- 16 callers at once in real time, an app that's quiet for over a minute, and a restart.
- At 128 MB, a log filled in four ways, and up to 1,500 callers that never read their listings. Some of those were dropped, and a connected app's `STOP` was still answered at once.

### For the owner to decide
Each follows NOTES.md, but could hurt a user. Each starts on a fresh server with `--manual-time`, after `ARM 1` and `INSERT A NEW 1GB`.

1. **Should `ROLL` push out a whole take that's waiting for a card?** `PRERECORD 30`, `SIM SPEED A 0`, `ROLL`, `SIM WAIT 20s`, `STOP`, `SIM WAIT 60s`, `ROLL`, `SIM WAIT 100ms`. All 20 seconds of take 1 are lost, to make room for take 2's prerecord. They could have waited for good, and with `PRERECORD 5` they're still there. README.md warns of losing the new take's start, but not an earlier take.
2. **Should a 100 ms stall cost 30 seconds once the buffer has stretched?** `PRERECORD 30`, `SIM SPEED A 0`, `ROLL`, `SIM WAIT 30s`, `STOP`, `SIM WAIT 30s`, `SIM SPEED A 144kB`, `ROLL`, `SIM WAIT 10m`, `SIM SPEED A 0`, `SIM WAIT 100ms`. Take 2 loses 28800000 to 30244800, ten minutes in, since one missed write cuts the buffer from 60 seconds to 30.
3. **Should running past `mirror_remaining` cost the second copy of sound that was within it?** `INSERT B NEW 14400kB`, `MIRROR on`, `PRERECORD 30`, `SIM SPEED B 144kB`, `SIM WAIT 60s`. `mirror_remaining` is 70 seconds. After `ROLL`, `SIM WAIT 71s`, `STOP` and `SIM WAIT 1m`, 4800000 to 6254400 is on card 1 alone. So just the first 40 seconds after the button are on both, and card 2 is left with 4.2MB free. With `PRERECORD 19`, a take that runs a second over has two copies of all but that second.
4. **Should a mirror that only just keeps up leave no room for a stall, for the whole take?** This is the cost of the open question in NOTES.md. `INSERT B NEW 1GB`, `MIRROR on`, `PRERECORD 30`, `SIM SPEED B 144kB`, `SIM WAIT 60s`, `ROLL`, `SIM WAIT 1h`. The buffer is still full. If both cards then stall for a second, that second is lost, where with mirroring off nothing is. And a 100 ms stall of card 2 alone, tried a minute in, leaves 30 seconds with one copy.
5. **Should the remaining time count a stalled card?** With a card of `1440kB` in A instead, `INSERT B NEW 1GB` and `SIM SPEED B 0`, `remaining_time` is 01:55:49. A take saves 10 seconds, and a minute in it has lost 20.
6. **Should a take that stops by itself say so?** With a card of `1TB` in A instead, `SIM SPEED A 1kB`, `ROLL`, and `SIM WAIT 24h` twice. The take ends after 35 hours, at the quota of pieces, and is listed as `done` like any other.
