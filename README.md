# Remote Field Recorder

A TCP server that stands in for an eight-track sound recorder, so that a logging app has something to talk to. It has timecode, a prerecord buffer and two card slots. It stores no sound, and only tracks where each span of samples went. All clients share one recorder, which lives in memory.

    stet build
    tmp/main --listen 127.0.0.1:9000 --manual-time

With `--manual-time`, time only moves on `SIM WAIT`. Without it, the recorder also runs in real time. There's no sign-in, so listen only where every caller is trusted.

## A session
Connect with `nc 127.0.0.1 9000` or the like, and type the lines after `>`. The first card fills a minute into this take.

    > INSERT A NEW 17280kB
    OK card=1
    > INSERT B NEW 32GB
    OK card=2
    > ARM 1,2
    OK
    > CLOCK 10:00:00:00 25
    OK
    > SIM WAIT 10s
    OK
    > ROLL
    OK take=1
    > SIM WAIT 90s
    OK
    > MARK door slams
    OK take=1 mark=1 sample=4800000 timecode=10:01:40:00
    > ERASE 2
    ERR card_being_written
    > STOP
    OK take=1
    > TAKE 1
    OK 4
    take=1 state=done from=240000 to=4800000 in=10:00:05:00 out=10:01:40:00 rolled_at=480000 rate=25 tracks=1,2 lost=0 erased=0
    saved from=240000 to=3120000 in=10:00:05:00 out=10:01:05:00 card=1
    saved from=3120000 to=4800000 in=10:01:05:00 out=10:01:40:00 card=2
    marked mark=1 sample=4800000 timecode=10:01:40:00 note=door slams
    > STATUS
    OK state=idle take=1 sample=4800000 timecode=10:01:40:00 rate=25 tracks=1,2 prerecord=5 writing=none buffered=0 remaining=5331413329 remaining_time=30:51:11

## The protocol
A command is one line, of up to 256 bytes. The reply is `OK` with any `name=value` fields, or `ERR reason`, and then nothing has changed. src/refusal.stet lists the reasons. A listing is `OK n` and then n lines. The server closes a connection after `unknown_command`, `line_too_long`, `server_full` or a minute of silence, and the recorder carries on.

Positions and lengths are in samples, at 48,000 a second since the server started. A sample takes 3 bytes on each armed track. A span includes `from` but not `to`, and `in` and `out` are their timecodes.

| Command | What it does |
|-|-|
| `STATUS` | Shows the state, which is `idle`, `rolling` or `draining` (stopped, with sound still in the buffer), the latest take, the settings and the remaining time. |
| `ARM 1,2,5`, `ARM none` | Arms exactly those of tracks 1 to 8. None is armed at first. |
| `PRERECORD seconds` | Sets how much of the time before `ROLL` a take includes, from 0 to 10. It starts at 5. |
| `CLOCK HH:MM:SS:FF rate` | Sets the timecode. The rate is `23.976`, `24`, `25`, `29.97`, `29.97df` or `30`. Drop-frame is shown as `HH:MM:SS;FF`. |
| `ROLL`, `STOP` | Starts or stops a take. It needs an armed track and a card that can be written. |
| `MARK [note]` | Marks this moment of the rolling take, with up to 200 bytes of printable text. |
| `TAKES [after]` | Lists up to 1,000 takes, starting after that take number. |
| `TAKE n` | Lists a take, then its pieces, then its marks. A piece is `saved`, `buffered`, `erased` or `lost`, and a lost one has the reason `no_card` or `slow_card`. A note runs to the end of its line. |
| `INSERT A NEW size` | Puts a blank card in slot `A` or `B`, and numbers it. A size is in bytes, or ends in `kB`, `MB`, `GB` or `TB`. |
| `EJECT A`, `INSERT A card` | Takes a card out, or puts one back by its number. |
| `ERASE card` | Erases a card that's in a slot and isn't being written. |
| `CARDS` | Lists every card, as `ready`, `full` or `failed`. |
| `SIM WAIT length` | Skips ahead by a number of samples, or a time such as `250ms` or `1h30m`, up to a day. |
| `SIM SPEED A size` | Sets how much that slot's card can write in a second. It starts at `20MB`, and `0` stalls it. |
| `SIM FAIL A` | Makes that slot's card fail for good. |

Sound goes into a 30-second buffer, which is written out every 100 ms. When a card fills, fails or is ejected, the other takes over at the next sample. NOTES.md has the finer rules and the quotas.

## What's proved
- A take's pieces, including the lost ones, run from its first sample to its last with no gap or overlap. No sample is in two takes.
- Erasing never touches the card that's being written, or any card but the one that was named. Any other working card in a slot can be erased. A write goes only to the card that counts as being written, unless it fills that card.
- The remaining time, at the tracks now armed, fits on the working cards along with what's in the buffer. Pressing `ROLL` doesn't shorten it. If the take then runs for no longer than that, with the cards left alone, nothing is lost for want of space, and what's buffered still fits. A slow card can still lose sound.
- A take starts a full prerecord before the button, or else at the last take's end or the last arming of a track, whichever is latest. That those two moments are noted correctly is only tested.
- No two frames of a day share a timecode, and from one sample to the next, a take's timecode stays or moves on by one frame. That the rates and the dropped labels are the standard ones is only tested.

These are about the recorder's own functions, for calls that return.

## What's only tested
- Nothing is lost to a full, failed or stalled card while the other one keeps up.
- No take drops out of the list, each piece names the card that was charged for it, and erased pieces are shown as erased.
- The bytes that a sample takes, the buffer's size, marks, quotas and the passing of real time.
- Parsing commands, wording replies, and clients that act at the same time.
