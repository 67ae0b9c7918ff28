# Reviews

## 2027-01-07, at d0245a0
**No bug found.** All of this was tried on the built server:
- About 3,100 random shoots of 120 commands, with prerecords up to 30 seconds, mirroring, swaps, stalls, and cards at exactly the speed of the sound. After each command, a separate script checked the pieces, totals, timecodes, used space, remaining times, the buffer's bound, and rules 5, 6, 8, 9 and 12.
- 900 more with prerecords up to 10, beside the build from before the longer prerecord. Every reply was the same (rule 15).
- Huge and malformed numbers, durations and timecodes, notes in other scripts, the longest line, a line cut short, and an HTTP request.
- 16 callers at once in real time, an app that's quiet for over a minute, and a restart.
- At 128 MB, a log filled in four ways, and up to 1,500 callers that never read their listings. Some of those were dropped, and a connected app's `STOP` was still answered at once.

### For the owner to decide
Each follows NOTES.md, but could hurt a user. Each starts on a fresh server with `--manual-time`, after `ARM 1` and `INSERT A NEW 1GB`.

1. **Should `ROLL` push out a whole take that's waiting for a card?** `PRERECORD 30`, `SIM SPEED A 0`, `ROLL`, `SIM WAIT 20s`, `STOP`, `SIM WAIT 60s`, `ROLL`, `SIM WAIT 100ms`. All 20 seconds of take 1 are lost, to make room for take 2's prerecord. They could have waited for good, and with `PRERECORD 5` they're still there. README.md warns of losing the new take's start, but not an earlier take.
2. **Should a 100 ms stall cost 30 seconds once the buffer has stretched?** `PRERECORD 30`, `SIM SPEED A 0`, `ROLL`, `SIM WAIT 30s`, `STOP`, `SIM WAIT 30s`, `SIM SPEED A 144kB`, `ROLL`, `SIM WAIT 10m`, `SIM SPEED A 0`, `SIM WAIT 100ms`. Take 2 loses 28800000 to 30244800, ten minutes in, since one missed write cuts the buffer from 60 seconds to 30.
3. **Should running past `mirror_remaining` cost the second copy of sound that was within it?** `INSERT B NEW 14400kB`, `MIRROR on`, `PRERECORD 30`, `SIM SPEED B 144kB`, `SIM WAIT 60s`. `mirror_remaining` is 70 seconds. After `ROLL`, `SIM WAIT 71s`, `STOP` and `SIM WAIT 1m`, 4800000 to 6254400 is on card 1 alone. So just the first 40 seconds after the button are on both, and card 2 is left with 4.2MB free. With `PRERECORD 19`, a take that runs a second over has two copies of all but that second.
4. **Should a mirror that only just keeps up leave no room for a stall, for the whole take?** This is the cost of the open question in NOTES.md. `INSERT B NEW 1GB`, `MIRROR on`, `PRERECORD 30`, `SIM SPEED B 144kB`, `SIM WAIT 60s`, `ROLL`, `SIM WAIT 1h`. The buffer is still full. If both cards then stall for a second, that second is lost, where with mirroring off nothing is. And a 100 ms stall of card 2 alone, tried a minute in, leaves 30 seconds with one copy.
5. **Should the remaining time count a stalled card?** With a card of `1440kB` in A instead, `INSERT B NEW 1GB` and `SIM SPEED B 0`, `remaining_time` is 01:55:49. A take saves 10 seconds, and a minute in it has lost 20.
6. **Should a take that stops by itself say so?** With a card of `1TB` in A instead, `SIM SPEED A 1kB`, `ROLL`, and `SIM WAIT 24h` twice. The take ends after 35 hours, at the quota of pieces, and is listed as `done` like any other.

## 2027-01-07, at 6cef811
**No bug found.** This looked where the review above didn't, all on the built server:
- 5,000 random shoots of 150 commands, beside a model in Python that predicts each whole reply. All were the same. That covers what's only tested: when a mirror sits out and rejoins, a card that fills partway through a write, which slot is written, the reasons for losses and the order of refusals. The model follows NOTES.md, but was written after reading the code.
- Timecodes at all six rates over a century of `SIM WAIT`, and every wait from 0.001s to 2.999s.
- An 11-minute take in real time with no command sent, a card filling, and the process frozen for 40 seconds. It was whole, and the right length.
- A `STOP` sent in two parts after 70 quiet seconds, one sent a byte every 20 seconds, a listing read over two minutes, and callers that close without waiting for a reply.
- At 128 MB, a log filled in 11 ways, and then a take of 50,000 pieces. The peak was 84 MB. Days of `SIM WAIT` with that many pieces or 100 takes stuck in the buffer took under a second each.

### For the owner to decide
None breaks a rule in NOTES.md, but each could hurt a user. The numbers go on from the list above. Each starts on a fresh server with `--manual-time`, after `ARM 1` and `INSERT A NEW 1GB`.

7. **Should `STATUS` show that a mirror is taking nothing?** `INSERT B NEW 1GB`, `MIRROR on`, `SIM SPEED B 0`, `ROLL`, `SIM WAIT 10m`. It shows `writing=A,B` and over 100 minutes of `mirror_remaining`, though card 2 is empty. The take's `mirrored=0` does give it away. After `STOP`, `SIM WAIT 1m` and `SIM DESTROY 1`, all of the take is gone.
8. **Should a stalled mirror shorten the time for swapping the good card?** `INSERT B NEW 1GB`, `MIRROR on`, `SIM SPEED B 0`, `ROLL`, `SIM WAIT 20s`, `EJECT A`, `SIM WAIT 15s`, `INSERT A NEW 1GB`, `SIM WAIT 1s`. Card 1 leaves with nothing on it, and the first 5 seconds are lost. With mirroring off, nothing is.
9. **Should a second mirror leave a hole in the card that was keeping up?** `MIRROR on`, `SIM SPEED A 144kB`, `PRERECORD 30`, `SIM WAIT 1m`, `ROLL`, `SIM WAIT 1s`, `INSERT B NEW 1GB`, `SIM WAIT 1m`. 1488000 to 2942400 goes to card 2 alone, so neither card has the whole take.
10. **Should a repeated `ERASE` or `STOP` act on a newer take?** Neither names what it expects to find. `ERASE 1`, `ROLL`, `SIM WAIT 1m`, `STOP`, `SIM WAIT 1s`, and `ERASE 1` again, as from an app that missed its reply, erases the only copy of the new take. A repeated `STOP` likewise ends a take that has rolled since.
11. **Should reseating a card count as copying it?** With a card of `1440kB` in A instead, `ROLL`, `SIM WAIT 20s`, `EJECT A`, `INSERT A 1`, `ERASE 1`. The first 10 seconds of the rolling take are erased, though the card was out for no time at all.
12. **Should a note be refused for an invisible direction mark?** During a take, `MARK שלום` followed by U+200F gets `bad_argument`, as does a note with U+2068 and U+2069 around a name. Pasted Hebrew or Arabic can hold those, and the moment goes unmarked.
13. **Should setting the clock let two takes share timecodes?** `CLOCK 10:00:00:00 25`, `ROLL`, `SIM WAIT 1m`, `STOP`, `SIM WAIT 1m`, `CLOCK 10:01:10:00 25`, `PRERECORD 30`, `ROLL`. The clock was set to after take 1's end, but it's counted back over the prerecord, so both takes have 10:00:40:00 to 10:01:00:00.
14. **Should a slow mirror be able to fill the log?** With a card of `1TB` in A instead, `INSERT B NEW 1TB`, `MIRROR on`, `SIM SPEED B 1kB`, and then `ROLL`, `SIM WAIT 24h`, `STOP` and `SIM WAIT 1m` over and over. Card 1 loses nothing, but the 25th `ROLL` gets `log_full`, which only a restart clears.
15. **Should the reply to `STOP` wait for a listing behind it?** At 128 MB, with a take of nearly 50,000 pieces rolling and 100 callers not reading its listing, an app sent `STOP` and `TAKE 1` together. The `OK` took 30 seconds, and then came `server_full`.
