# Remote Field Recorder

A TCP server that stands in for an eight-track sound recorder, so that a logging app has something to talk to. It has timecode, a prerecord buffer and two card slots, which it can mirror. It stores no sound, and only tracks where each span of samples went. All clients share one recorder, which lives in memory.

    stet build
    tmp/main --listen 127.0.0.1:9000 --manual-time

With `--manual-time`, time only moves on `SIM WAIT`. Without it, the recorder also runs in real time. There's no sign-in, so listen only where every caller is trusted. If you limit its memory, allow 128 MB, which holds a full log.

## A session
Connect with `nc 127.0.0.1 9000` or the like, and type the lines after `>`. The first card fills a minute into this take.

    > INSERT A NEW 17280kB
    OK card=1
    > INSERT B NEW 32GB
    OK card=2
    > ARM 1,2
    OK
    > CLOCK 10:00:00:00 25
    OK
    > SIM WAIT 10s
    OK
    > ROLL
    OK take=1
    > SIM WAIT 90s
    OK
    > MARK door slams
    OK take=1 mark=1 sample=4800000 timecode=10:01:40:00
    > ERASE 2
    ERR card_being_written
    > STOP
    OK take=1
    > TAKE 1
    OK 4
    take=1 state=done from=240000 to=4800000 in=10:00:05:00 out=10:01:40:00 rolled_at=480000 rate=25 tracks=1,2 lost=0 erased=0 mirrored=0 destroyed=0
    saved from=240000 to=3120000 in=10:00:05:00 out=10:01:05:00 card=1
    saved from=3120000 to=4800000 in=10:01:05:00 out=10:01:40:00 card=2
    marked mark=1 sample=4800000 timecode=10:01:40:00 note=door slams
    > STATUS
    OK state=idle take=1 sample=4800000 timecode=10:01:40:00 rate=25 tracks=1,2 prerecord=5 writing=none buffered=0 remaining=5331413329 remaining_time=30:51:11 mirror=off mirror_remaining=0

## A mirrored take
On a fresh server, this take goes to both cards. Card 1 is destroyed a minute in, and card 2 still has all of it.

    > INSERT A NEW 32GB
    OK card=1
    > INSERT B NEW 16GB
    OK card=2
    > ARM 1,2
    OK
    > MIRROR on
    OK
    > ROLL
    OK take=1
    > SIM WAIT 1m
    OK
    > STATUS
    OK state=rolling take=1 sample=2880000 timecode=00:01:00:00 rate=25 tracks=1,2 prerecord=5 writing=A,B buffered=0 remaining=5330453329 remaining_time=30:50:51 mirror=on mirror_remaining=2663786662
    > SIM DESTROY 1
    OK
    > SIM WAIT 30s
    OK
    > STOP
    OK take=1
    > TAKE 1
    OK 3
    take=1 state=done from=0 to=4320000 in=00:00:00:00 out=00:01:30:00 rolled_at=0 rate=25 tracks=1,2 lost=0 erased=0 mirrored=0 destroyed=0
    saved from=0 to=2880000 in=00:00:00:00 out=00:01:00:00 card=2
    saved from=2880000 to=4320000 in=00:01:00:00 out=00:01:30:00 card=2

## The protocol
A command is one line, of up to 256 bytes, with spaces or tabs between its words. The reply is `OK` with any `name=value` fields, or `ERR reason`, and then nothing has changed. src/refusal.stet lists the reasons. A listing is `OK n` and then n lines. A blank line gets `ERR blank_line`. An app may be quiet between commands for as long as it likes. The server closes a connection after `unknown_command`, `line_too_long` or `server_full`, or if the client stops for a minute partway through a line or with a reply stuck unread. The recorder carries on.

Positions and lengths are in samples, at 48,000 a second since the server started. A sample takes 3 bytes on each armed track. A span includes `from` but not `to`, and `in` and `out` are their timecodes.

| Command | What it does |
|-|-|
| `STATUS` | Shows the state, which is `idle`, `rolling` or `draining` (stopped, with sound still in the buffer), the latest take, the settings and the remaining time. `writing` is `none`, `A`, `B` or `A,B`. `mirror_remaining` is how many more samples fit on both cards, and is 0 unless mirroring is on and both can be written. |
| `ARM 1,2,5`, `ARM none` | Arms exactly those of tracks 1 to 8. None is armed at first. |
| `PRERECORD seconds` | Sets how much of the time before `ROLL` a take includes, from 0 to 30. It starts at 5, and a new setting applies in full at the next `ROLL`. See the warning below. |
| `CLOCK HH:MM:SS:FF rate` | Sets the timecode. The rate is `23.976`, `24`, `25`, `29.97`, `29.97df` or `30`. Drop-frame is shown as `HH:MM:SS;FF`. |
| `MIRROR on`, `MIRROR off` | Sets whether sound is written to both cards at once. It starts off, and can't be set while a take rolls or drains. |
| `ROLL`, `STOP` | Starts or stops a take. It needs an armed track and a card that can be written. |
| `MARK [note]` | Marks this moment of the rolling take, with up to 200 bytes of printable text. That may include the direction marks U+061C, U+200E, U+200F, U+202A to U+202E and U+2066 to U+2069, which count toward the 200 and are listed unchanged. |
| `TAKES [after]` | Lists up to 1,000 takes, starting after that take number. |
| `TAKE n` | Lists a take, then its pieces, then its marks. A piece is `saved`, `buffered`, `erased`, `destroyed` or `lost`, and a lost one has the reason `no_card` or `slow_card`. A saved piece names the cards that still hold it, as in `card=1,2`, and an erased or destroyed one names all that it was written to. The take's line counts the samples that are `lost`, `erased`, `mirrored` (still held by two cards) and `destroyed`. A note runs to the end of its line. |
| `INSERT A NEW size` | Puts a blank card in slot `A` or `B`, and numbers it. A size is in bytes, or ends in `kB`, `MB`, `GB` or `TB`. |
| `EJECT A`, `INSERT A card` | Takes a card out, or puts one back by its number. |
| `ERASE card` | Erases a card that's in a slot and isn't being written. If it holds sound of a take that isn't done, it has to have been ejected since that sound was written, or the reply is `ERR take_not_done`. |
| `CARDS` | Lists every card, as `ready`, `full`, `failed` or `destroyed`. |
| `SIM WAIT length` | Skips ahead by a number of samples, or a time such as `250ms` or `1h30m`, up to a day. |
| `SIM SPEED A size` | Sets how much that slot's card can write in a second. It starts at `20MB`, and `0` stalls it. |
| `SIM FAIL A` | Makes that slot's card fail for good. Its sound can still be read. |
| `SIM DESTROY card` | Destroys a card, in a slot or not. It has then failed, and all its sound is gone. |

Sound goes into a 30-second buffer, which a prerecord may stretch to 60 seconds. It's written out every 100 ms. When a card fills, fails or is ejected, the other takes over at the next sample. With mirroring on, both cards get the same samples, at the pace of the slower one. A card that writes 144kB a second for each track is fast enough, and never sits out. If the slower card isn't, then once sound has waited over 20 seconds, the faster one goes on alone until the buffer is empty. NOTES.md has the finer rules and the quotas.

**A long prerecord leaves less room for a stall just after `ROLL`.** The prerecord goes into the same buffer, and stays there until it's written. With `PRERECORD 5`, the only card can stall for 25 seconds and lose nothing. With `PRERECORD 30` the buffer starts full, so a 2-second stall costs the first 2 seconds of the take. A card that writes too slowly then costs 5 more, and one that only just keeps up never wins the room back. A second card that keeps up still prevents any loss.

While no card is writing anything, a stall costs no more sound than it lasts. A card that writes too slowly costs 5 more seconds at each write that overflows the buffer. Mind these limits too:
- **A stall pushes out an earlier take first,** since the oldest sound in the buffer is what goes.
- **A mirror can use up the room for a stall.** One that's barely fast enough keeps the buffer full after a long prerecord or a stall. One that has stalled holds sound back from the other card for up to 20 seconds.
- **`writing` and the remaining times ignore speed,** so watch a take's `mirrored` and `lost`.
- **`STOP` and `ERASE` aren't safe to repeat blindly.** A repeat may stop or erase a newer take, so check `STATUS` and `TAKES` if you missed the reply.

## What's proved
The numbers are those of the rules in NOTES.md. The proofs are about calls that return. Apart from 16 and 17, they're about the recorder's own functions, so they start after a command has been parsed, and stop before its reply is worded.

A card *keeps up* if it's in a slot, hasn't failed, has room for the sound that's buffered and still to come with 23 bytes to spare, and writes 144kB a second for each track of the widest take that isn't done.

1. **Pieces.** A take's pieces, including the lost ones, run from its first sample to its last with no gap or overlap. Sound that's given up is listed as lost. Sound that's written is listed on the cards that took it, and each is charged for exactly those samples. No command drops a take from the list, or changes where its sound was written or lost. A saved piece can still be erased or destroyed, as in 14.
2. **No repeats.** No sample is in two takes.
3. **Erasing.** Only `ERASE` erases, and it goes by what the recorder is writing at that moment. It never touches a card that's being written, or a card in a slot that it didn't name. Any other working card in a slot can be erased, unless 9 protects it, and what it held then counts as erased. A card that has just taken sound counts as being written, unless it's full or no take is rolling or draining. That a mirror counts while it sits out is only tested.
4. **Remaining time.** It's the most that fits on the working cards, at 3 bytes a sample for each track now armed. It allows for what's in the buffer, 23 bytes on each card and, between takes, a full prerecord. With mirroring on, only the card with more room counts. Pressing `ROLL` doesn't shorten it. If the take then runs for no longer than that, with the cards left alone, nothing is lost for want of space, while it rolls or as it drains, up to the next `ROLL`. A slow card can still lose sound. `mirror_remaining` is the most that fits on the card with less room, in the same way.
5. **Failover.** No sound is lost while a card keeps up. That holds for either slot, whatever state the other card is in, and whatever came before. The recorder never stops a take by itself, short of 50,000 pieces.
6. **Prerecord.** A take starts a full prerecord before the button, or at the end of the take before it, or at the last moment that one of its own tracks went from disarmed to armed, whichever is latest. `STOP` ends it at the button. That's the span that the take lists. If no card keeps up, its prerecord can be lost like any other sound.
7. **Timecode.** No two frames of a day share a timecode, and from one sample to the next, a take's timecode stays or moves on by one frame.
8. **Refusals.** A command that the recorder refuses changes nothing. Real time still passes.
9. **Unfinished takes.** A card that has taken sound of a take can't be erased until that take, and every take before it, has stopped and left the buffer. Only ejecting the card lifts that.
10. **Losses.** A write gives up what's beyond 30 seconds in the buffer, or what it fell short of saving 100 ms if that's less. If it saved nothing, or no take is rolling, that's all, and at least 30 seconds stay in the buffer. Otherwise 5 more seconds go with a loss whose reason is `slow_card`.
11. **Quiet apps** are only tested.
12. **A whole copy.** With mirroring on, for as long as one card keeps up, no sound is lost, and none is written to the other card alone. That holds for either slot, whatever the other card does, and whatever came before. A card that has the speed but not the room is written along with the other until it's full.
13. **Mirroring costs no sound while one card keeps up.** 4 and 5 hold with mirroring on, where that card has to have the room by itself. If both cards stall, you can lose more than with mirroring off, since the slower one may have left the buffer fuller.
14. **Losing a card.** A piece is listed as saved on exactly those of its cards that have been neither erased nor destroyed since. If none is left, it names them all. It's then `destroyed` if one was destroyed while it held the piece, and otherwise `erased`. Destroying a card takes away all of its sound and no other card's, so a piece that two cards held is still saved. That a card keeps its contents through swaps is only tested.
15. **Stalls.** Over any span of time in which no card takes anything, at most 100 ms of sound is lost for each write, however far the buffer has stretched.
16. **Replies.** Each reply is flushed to its connection before that connection's next command starts. That it then arrives at once, even when memory is short, is only tested.
17. **Notes.** No note holds a character that ends a line, in ASCII or Unicode. Which other characters are accepted, and that a listing gives the note unchanged, are only tested.

## What's only tested
- Parsing commands, calling the right function for each, and wording replies. That includes the `ERR` for a line that can't be parsed.
- Each card has its own number and keeps its contents through swaps, so that over a whole shoot its used space matches its pieces, and just the erased or destroyed copies are shown as gone.
- The totals on a take's line.
- When a mirror that's too slow sits out and rejoins, and how much the other card writes after one fills partway through a write.
- That a slow mirror doesn't make a take stop by itself at 50,000 pieces, and that a take as long as `mirror_remaining` is whole on both cards.
- The buffer's size, that its oldest sound goes first, and that it empties in the end.
- That over a whole shoot, `take_not_done` is given just when the listings call for it, and after every other refusal.
- Which reason a loss gets when the cards are short of space, and how the losses add up when no card keeps up.
- That timecode runs at the standard rates from where it was set, and drops the standard labels.
- Marks, quotas, speed and memory, the passing of real time, and clients that act at the same time.
- That a quiet app stays connected, which is rule 11, and which commands still run after an app hangs up.

## What's checked as it runs
Time never runs backward, no write goes to a failed card or past a card's end, a piece's two copies are on different cards, and no number overflows. If one of those checks failed, that command would be undone and its connection closed.
