# Remote Field Recorder

A documentary crew often hides a sound recorder in someone's bag, and starts and stops it from a logging app. This TCP server stands in for that recorder, so that you can build and test such an app without one. It has eight tracks, a timecode clock and two slots for memory cards, and you can make its cards fill, stall or fail. It stores no sound, and only keeps account of where each span of sound went.

## How it records
A **take** is one recording. You choose its tracks by **arming** them, and it **rolls** from the command `ROLL` until the command `STOP`. The recorder is always listening, so a take also includes the few seconds before `ROLL`. Those are its **prerecord**.

Sound first goes into a **buffer**, which is written to a card every 100 ms. A take that has stopped is **draining** while some of its sound is still in the buffer, and after that it's **done**. When a card fills, fails or is ejected, the other card takes over at the next sample. If no card can take the sound in time, the buffer overflows and its oldest sound is lost.

The recorder lists a take as **pieces**. Each piece is a span of sound that went to one place, such as a card, or that was lost. With **mirroring** on, the recorder writes the same sound to both cards, so that a piece has two copies.

Positions and lengths are counted in **samples**, at 48,000 a second since the server started. A sample takes 3 bytes on each armed track, so one track needs 144kB a second.

## Record and list a take
Build the server and start it.

    stet build
    tmp/main --listen 127.0.0.1:9000 --manual-time

With `--manual-time`, time only moves when you send `SIM WAIT`, so you'll get exactly the replies below. Without it, the recorder also runs in real time. All clients share one recorder, which lives in memory, and each start gives you a new one with empty slots. There's no sign-in, so listen only where every caller is trusted. If you limit the server's memory, allow 128 MB, which holds all the takes that its quotas permit.

From another terminal, connect with `nc 127.0.0.1 9000` or the like, and type what follows each `>`. This session inserts two cards, arms two tracks, records for 90 seconds, marks a moment and lists the take.

    > INSERT A NEW 17280kB
    OK card=1
    > INSERT B NEW 32GB
    OK card=2
    > ARM 1,2
    OK
    > CLOCK 10:00:00:00 25
    OK
    > SIM WAIT 10s
    OK
    > ROLL
    OK take=1
    > SIM WAIT 90s
    OK
    > MARK door slams
    OK take=1 mark=1 sample=4800000 timecode=10:01:40:00
    > ERASE 2
    ERR card_being_written
    > STOP
    OK take=1
    > TAKE 1
    OK 4
    take=1 state=done from=240000 to=4800000 in=10:00:05:00 out=10:01:40:00 rolled_at=480000 rate=25 tracks=1,2 lost=0 erased=0 mirrored=0 destroyed=0
    saved from=240000 to=3120000 in=10:00:05:00 out=10:01:05:00 card=1
    saved from=3120000 to=4800000 in=10:01:05:00 out=10:01:40:00 card=2
    marked mark=1 sample=4800000 timecode=10:01:40:00 note=door slams
    > STATUS
    OK state=idle take=1 sample=4800000 timecode=10:01:40:00 rate=25 tracks=1,2 prerecord=5 writing=none buffered=0 remaining=5331413329 remaining_time=30:51:11 mirror=off mirror_remaining=0

The listing has a line for the take, one for each of its two pieces, and one for the mark. The take starts at 10:00:05:00, which is 5 seconds of prerecord before `ROLL`. Card 1 filled a minute later, and card 2 carried on from that very sample. A span includes `from` but not `to`, and `in` and `out` are their timecodes.

## Mirror a take
Restart the server for this session. The take goes to both cards, so when card 1 is destroyed a minute in, card 2 still has all of it.

    > INSERT A NEW 32GB
    OK card=1
    > INSERT B NEW 16GB
    OK card=2
    > ARM 1,2
    OK
    > MIRROR on
    OK
    > ROLL
    OK take=1
    > SIM WAIT 1m
    OK
    > STATUS
    OK state=rolling take=1 sample=2880000 timecode=00:01:00:00 rate=25 tracks=1,2 prerecord=5 writing=A,B buffered=0 remaining=5330453329 remaining_time=30:50:51 mirror=on mirror_remaining=2663786662
    > SIM DESTROY 1
    OK
    > SIM WAIT 30s
    OK
    > STOP
    OK take=1
    > TAKE 1
    OK 3
    take=1 state=done from=0 to=4320000 in=00:00:00:00 out=00:01:30:00 rolled_at=0 rate=25 tracks=1,2 lost=0 erased=0 mirrored=0 destroyed=0
    saved from=0 to=2880000 in=00:00:00:00 out=00:01:00:00 card=2
    saved from=2880000 to=4320000 in=00:01:00:00 out=00:01:30:00 card=2

Mirrored cards are written at the pace of the slower one. A card that writes 144kB a second for each track is **fast enough**, and is never left out. If the slower card isn't, then once sound has waited over 20 seconds, that card **sits out** while the faster one empties the buffer alone.

## The protocol
A command is one line of up to 256 bytes, with spaces or tabs between its words. The reply is `OK` with any `name=value` fields, or it's `ERR` with a reason, and then nothing has changed. src/refusal.stet lists the reasons. A listing is `OK n` and then n lines. A blank line gets `ERR blank_line`.

An app may be quiet between commands for as long as it likes. The server closes a connection after `unknown_command`, `line_too_long` or `server_full`. It also does so if the client stops for a minute partway through a line, or with a reply stuck unread. The recorder carries on either way.

| Command | What it does |
|-|-|
| `STATUS` | Shows the state, which is `idle`, `rolling` or `draining`. It also shows the latest take, the settings and the remaining time. `writing` is `none`, `A`, `B` or `A,B`. `mirror_remaining` is how many more samples fit on both cards, and is 0 unless mirroring is on and both can be written. |
| `ARM 1,2,5`, `ARM none` | Arms exactly those of tracks 1 to 8. None is armed at first. |
| `PRERECORD seconds` | Sets how much of the time before `ROLL` a take includes, from 0 to 30. It starts at 5, and a new setting applies in full at the next `ROLL`. See the warnings below. |
| `CLOCK HH:MM:SS:FF rate` | Sets the timecode. The rate is `23.976`, `24`, `25`, `29.97`, `29.97df` or `30`. Drop-frame is shown as `HH:MM:SS;FF`. |
| `MIRROR on`, `MIRROR off` | Sets whether sound is written to both cards at once. It starts off, and can't be set while a take rolls or drains. |
| `ROLL`, `STOP` | Starts or stops a take. `ROLL` needs an armed track and a card that can be written. |
| `MARK [note]` | Marks this moment of the rolling take, with up to 200 bytes of printable text. That may include the direction marks U+061C, U+200E, U+200F, U+202A to U+202E and U+2066 to U+2069, which count toward the 200 and are listed unchanged. |
| `TAKES [after]` | Lists up to 1,000 takes, starting after that take number. |
| `TAKE n` | Lists a take, then its pieces, then its marks. A piece is `saved`, `buffered`, `erased`, `destroyed` or `lost`, and a lost one has the reason `no_card` or `slow_card`. A saved piece names the cards that still hold it, as in `card=1,2`, and an erased or destroyed one names all that it was written to. The take's line counts the samples that are `lost`, `erased`, `mirrored` (still held by two cards) and `destroyed`. A note runs to the end of its line. |
| `INSERT A NEW size` | Puts a blank card in slot `A` or `B`, and numbers it. A size is in bytes, or ends in `kB`, `MB`, `GB` or `TB`. |
| `EJECT A`, `INSERT A card` | Takes a card out, or puts one back by its number. |
| `ERASE card` | Erases a card that's in a slot and isn't being written. If it holds sound of a take that isn't done, it has to have been ejected since that sound was written, or the reply is `ERR take_not_done`. |
| `CARDS` | Lists every card, as `ready`, `full`, `failed` or `destroyed`. |
| `SIM WAIT length` | Skips ahead by a number of samples, or a time such as `250ms` or `1h30m`, up to a day. |
| `SIM SPEED A size` | Sets how much that slot's card can write in a second. It starts at `20MB`, and `0` stalls it. |
| `SIM FAIL A` | Makes that slot's card fail for good. Its sound can still be read. |
| `SIM DESTROY card` | Destroys a card, in a slot or not. It has then failed, and all its sound is gone. |

NOTES.md has the finer rules and the quotas.

## Warnings
The buffer holds 30 seconds. If a take rolls while earlier sound is still waiting, its prerecord may **stretch** the buffer to as much as 60. While no card is writing anything, a stall costs no more sound than it lasts, but mind these limits.

- **A long prerecord leaves less room for a stall just after `ROLL`.** The prerecord goes into the same buffer, and stays there until it's written. With `PRERECORD 5`, the only card can stall for 25 seconds and lose nothing. With `PRERECORD 30` the buffer starts full, so a 2-second stall costs the first 2 seconds of the take. A card that writes too slowly then costs 5 more, and one that only just keeps up never wins the room back. A second card that keeps up still prevents any loss.
- **A slow card can cost a stretched buffer far more than a stalled one.** While a take rolls, a card that writes too slowly costs 5 more seconds at each write that overflows the buffer. A stretched buffer overflows at every such write, until it's back within 30 seconds. With 50 seconds buffered and one track rolling, half a second at 72kB loses 25.25 seconds, where a stall that long loses 0.5.
- **A stall pushes out an earlier take first,** since the oldest sound in the buffer is what goes.
- **A mirror can use up the room for a stall.** One that's barely fast enough keeps the buffer full after a long prerecord or a stall. One that has stalled holds sound back from the other card for up to 20 seconds. So if both cards stall, you can lose more than with mirroring off.
- **`writing` and the remaining times ignore speed,** so watch a take's `mirrored` and `lost`.
- **An app has to read its replies to be sure that all its commands run.** If it sends several and hangs up without reading, the later ones may be dropped, even a `STOP`.
- **`STOP` and `ERASE` aren't safe to repeat blindly.** A repeat may stop or erase a newer take, so check `STATUS` and `TAKES` if you missed the reply.

## What's proved
`stet prove` shows that the following hold for every input, in every call that returns. Apart from those on flushing and notes, the proofs are about the recorder itself. They start after a command has been parsed, and stop before its reply is worded.

### Takes
- **The pieces of a take meet exactly.** They run from its first sample to its last with no gap or overlap, and no sample is in two takes.
- **The pieces say where the sound went.** Sound that's given up is listed as lost. Sound that's written is listed on the cards that took it, and each card is charged for exactly those samples. No command drops a take from the list, or changes where its sound was written or lost.
- **A take has all the prerecord that it can.** It starts a full prerecord before `ROLL`, but no earlier than the end of the last take, or the moment when one of its own tracks last went from disarmed to armed. That sound can still be lost, like any other.
- **A take rolls until it's stopped,** and ends at the moment of `STOP`. The recorder only stops one by itself at 50,000 pieces.
- **Timecode never jumps.** From one sample to the next, a take's timecode stays or moves on by one frame. No two frames of a day share a timecode.

### Losing sound
A card **keeps up** if it's in a slot, hasn't failed, and is fast enough for the take with the most tracks that isn't done. It also needs room for the sound that's buffered and still to come, with 23 bytes to spare.

- **No sound is lost while a card keeps up.** That holds for either slot, with mirroring on or off, whatever state the other card is in and whatever came before.
- **A mirrored card that keeps up gets everything.** No sound is written to the other card alone. A card that has the speed but not the room is written along with the other until it's full.
- **An overflow costs a set amount.** A write gives up what's beyond 30 seconds in the buffer, or what it fell short of saving 100 ms if that's less. If it saved nothing, or no take is rolling, that's all, and at least 30 seconds stay in the buffer. Otherwise 5 more seconds go with a loss whose reason is `slow_card`.
- **A stall costs no more sound than it lasts.** While no card takes anything, at most 100 ms is lost for each write, however far the buffer has stretched.

### Remaining time
- **The remaining time is the most that fits** on the working cards, for the tracks that are armed now. It allows for what's in the buffer, 23 bytes on each card and, between takes, a full prerecord. With mirroring on, only the card with more room counts, and `mirror_remaining` is the same for the card with less.
- **You can record for that long.** `ROLL` doesn't shorten it. If the take runs no longer, and the cards are left alone, nothing is lost for want of space while it rolls or drains, up to the next `ROLL`. A slow card can still lose sound.

### Erasing
- **A card that's being written can't be erased.** Only `ERASE` erases, and it goes by what the recorder is writing at that moment. A card that has just taken sound counts as being written, unless it's full or every take is done.
- **An unfinished take protects its cards.** A card that has taken sound of a take can't be erased until that take and every earlier one is done. Only ejecting the card lifts that.
- **Any other working card in a slot can be erased.** What it held then counts as erased, and the card in the other slot is untouched.
- **A piece is listed as saved on exactly the cards that still hold it.** Those are its cards that have been neither erased nor destroyed since, so destroying one card never takes away sound that two held. A piece with no copy left names all of its cards. It's `destroyed` if one was destroyed while it held the piece, and otherwise `erased`.

### Commands and replies
- **A command that the recorder refuses changes nothing,** though real time still passes.
- **Each reply is flushed** to its connection before that connection's next command starts.
- **A note can't start another line of a listing,** since it holds no character that ends a line, in ASCII or Unicode.

## What's only tested
`stet test --scripts` checks the following on examples, on generated sessions and on the built server.

- Commands are parsed and passed to the right function, and replies are worded as above. That includes the `ERR` for a line that can't be parsed, and the totals on a take's line.
- A quiet app stays connected, and a reply that's flushed arrives at once, even when memory is short. The tests also cover which commands still run after an app hangs up.
- A note may hold just the characters given above, and is listed unchanged.
- Each card has its own number and keeps its contents through swaps. So over a whole session its used space matches its pieces, and just the erased or destroyed copies are shown as gone.
- `take_not_done` is given just when the listings call for it, and after every other refusal.
- A mirror that's too slow sits out and rejoins when it should, and counts as being written meanwhile. It doesn't make a take stop by itself at 50,000 pieces.
- When one mirror fills partway through a write, the other writes as much as it should. A take as long as `mirror_remaining` is whole on both cards.
- The buffer stays within its size, loses its oldest sound first, and empties in the end.
- A loss gets the right reason when the cards are short of space, and the losses add up as they should when no card keeps up.
- Timecode runs at the standard rates from where it was set, and drops the standard labels.
- Marks, quotas, speed and memory are only tested, as are the passing of real time and clients that act at the same time.

## What's checked as it runs
Time never runs backward, no write goes to a failed card or past a card's end, a piece's two copies are on different cards, and no number overflows. If one of those checks failed, that command would be undone and its connection closed.
