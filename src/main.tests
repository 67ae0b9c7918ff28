// These tests run the real main on a simulated network and clock, so a wait takes no time and a
// race can be repeated.
import tasks
import server/scenarios { checkpoint, close, send_sigterm, wait, write_bytes }

// The recorder's time only moves by SIM WAIT, so every sample is exact.
fn with_server(scenario: fn()) {
  scenarios.run(main, settings: ["--listen", "127.0.0.1:8090", "--manual-time"], scenario)
}

fn with_real_time_server(scenario: fn()) {
  scenarios.run(main, settings: ["--listen", "127.0.0.1:8090"], scenario)
}

// Sends a line on the named connection, which stays open, and returns the reply.
fn ask(line: Str, connection: Str = "app") -> Text {
  write_bytes(connection, "{line}\n", 1s).bytes().utf8_lossy().trim_suffix("\n")
}

// Runs commands that have to succeed.
fn run(lines: [Str]) {
  for line in lines {
    reply = ask(line)
    if not reply.starts_with("OK") { panic("{line} got {reply}") }
  }
}

// Returns the lines of a listing.
fn list(line: Str) -> List<Text> {
  reply = ask(line)
  lines = reply.lines()
  expect lines[0] == "OK {lines.size - 1}"
  lines[1..].map(each => "{each}")
}

// Returns the value of one field of the reply to STATUS.
fn status(name: Str) -> Text {
  reply = ask("STATUS")
  field = reply.words().first_where(word => word.starts_with("{name}="))
    else panic("no {name} in {reply}")
  field.trim_prefix("{name}=")
}

test "every client sees the tracks that one of them armed" with scenarios {
  with_server(() => {
    expect status("tracks") == "none"
    expect ask("ARM 2,1", "other") == "OK"
    expect status("tracks") == "1,2"
    expect ask("ARM 9") == "ERR bad_argument"
    expect status("tracks") == "1,2"
  })
}

test "a line that isn't a command closes the connection" with scenarios {
  with_server(() => {
    reply = write_bytes("stranger", "HELO\nARM 1\n", 1s)
    expect reply.bytes() == "ERR unknown_command\n"
    expect reply.is_closed()
    expect ask("ARM {"1,".repeat(200)}1", "chatty") == "ERR line_too_long"
    expect status("tracks") == "none"
  })
}

test "a line may have 256 bytes and no more, whichever way it ends" with scenarios {
  ending = each("\n", "\r\n")
  with_server(() => {
    run(["ARM 1"])
    refused = write_bytes("chatty", "{"ARM 2".pad_end(257)}{ending}", 1s)
    expect refused.bytes() == "ERR line_too_long\n" and refused.is_closed()
    expect status("tracks") == "1"

    accepted = write_bytes("app", "{"ARM 2".pad_end(256)}{ending}", 1s)
    expect accepted.bytes() == "OK\n" and not accepted.is_closed()
    expect status("tracks") == "2"
  })
}

test "a tab after a command's name counts as a space, and the connection stays open"
    with scenarios {
  with_server(() => {
    run(["INSERT A NEW 1GB"])
    for line in ["ARM\t1,2", "SIM\tWAIT 1s"] { expect ask(line) == "OK" }
    run(["ROLL"])
    expect ask("MARK\tdoor") == "OK take=1 mark=1 sample=48000 timecode=00:00:01:00"
    run(["MARK שלום\u{200F}", "MARK \u{2068}דנה\u{2069} enters"])
    expect list("TAKE 1")[2..] == [
      "marked mark=1 sample=48000 timecode=00:00:01:00 note=door",
      "marked mark=2 sample=48000 timecode=00:00:01:00 note=שלום\u{200F}",
      "marked mark=3 sample=48000 timecode=00:00:01:00 note=\u{2068}דנה\u{2069} enters",
    ]
    expect status("tracks") == "1,2" and not has_hung_up("app")
  })
}

test "blank lines are refused, and the STOP behind them still runs" with scenarios {
  with_server(() => {
    run(["ARM 1", "INSERT A NEW 1GB", "ROLL"])
    reply = write_bytes("app", "\n  \r\nSTOP\n", 1s)
    expect reply.bytes() == "ERR blank_line\nERR blank_line\nOK take=1\n"
    expect not reply.is_closed()
  })
}

test "a blank line doesn't let an unknown command through" with scenarios {
  with_server(() => {
    reply = write_bytes("stranger", "\nHELO\nARM 1\n", 1s)
    expect reply.bytes() == "ERR blank_line\nERR unknown_command\n"
    expect reply.is_closed() and status("tracks") == "none"
  })
}

test "a shutdown doesn't wait for an idle client" with scenarios {
  with_server(() => {
    expect ask("ARM 1") == "OK"
    since = checkpoint()
    send_sigterm()
    expect since.exit_codes() == [0]
    elapsed_ms = checkpoint().at - since.at
    expect elapsed_ms < 1000
  })
}

test "the session in README.md goes as it's written" with scenarios {
  with_server(() => {
    run(["INSERT A NEW 17280kB", "INSERT B NEW 32GB", "ARM 1,2", "CLOCK 10:00:00:00 25"])
    run(["SIM WAIT 10s", "ROLL", "SIM WAIT 90s"])
    expect ask("MARK door slams") == "OK take=1 mark=1 sample=4800000 timecode=10:01:40:00"
    expect ask("ERASE 2") == "ERR card_being_written"
    expect ask("STOP") == "OK take=1"
    expect list("TAKE 1") == [
      "take=1 state=done from=240000 to=4800000 in=10:00:05:00 out=10:01:40:00 "
        + "rolled_at=480000 rate=25 tracks=1,2 lost=0 erased=0 mirrored=0 destroyed=0",
      "saved from=240000 to=3120000 in=10:00:05:00 out=10:01:05:00 card=1",
      "saved from=3120000 to=4800000 in=10:01:05:00 out=10:01:40:00 card=2",
      "marked mark=1 sample=4800000 timecode=10:01:40:00 note=door slams",
    ]
    expect ask("STATUS")
      == "OK state=idle take=1 sample=4800000 timecode=10:01:40:00 rate=25 tracks=1,2 "
        + "prerecord=5 writing=none buffered=0 remaining=5331413329 remaining_time=30:51:11 "
        + "mirror=off mirror_remaining=0"
  })
}

test "the mirrored take in README.md goes as it's written" with scenarios {
  with_server(() => {
    run(["INSERT A NEW 32GB", "INSERT B NEW 16GB", "ARM 1,2", "MIRROR on", "ROLL", "SIM WAIT 1m"])
    expect ask("STATUS")
      == "OK state=rolling take=1 sample=2880000 timecode=00:01:00:00 rate=25 tracks=1,2 "
        + "prerecord=5 writing=A,B buffered=0 remaining=5330453329 remaining_time=30:50:51 "
        + "mirror=on mirror_remaining=2663786662"
    run(["SIM DESTROY 1", "SIM WAIT 30s", "STOP"])
    expect list("TAKE 1") == [
      "take=1 state=done from=0 to=4320000 in=00:00:00:00 out=00:01:30:00 "
        + "rolled_at=0 rate=25 tracks=1,2 lost=0 erased=0 mirrored=0 destroyed=0",
      "saved from=0 to=2880000 in=00:00:00:00 out=00:01:00:00 card=2",
      "saved from=2880000 to=4320000 in=00:01:00:00 out=00:01:30:00 card=2",
    ]
  })
}

// ## Quiet clients

test "an app can be quiet for any length of time, in a take or out of one" with scenarios {
  silence = each(65s, 48h)
  with_server(() => {
    run(["ARM 1", "INSERT A NEW 1GB", "ROLL"])
    wait(silence)
    expect ask("STOP") == "OK take=1"
    wait(silence)
    expect ask("ROLL") == "OK take=2"
  })
}

test "an app can be quiet before its first command, or after a refusal" with scenarios {
  opening = each("", "\n", "ARM 9\r\n")
  with_real_time_server(() => {
    run(["ARM 1", "INSERT A NEW 1GB", "ROLL"])
    _ = write_bytes("quiet", opening, 1s)
    wait(1h)
    expect ask("STOP", "quiet") == "OK take=1"
  })
}

// Whether the server has closed the connection, once all that it sent has been read.
fn has_hung_up(connection: Str) -> Bool { write_bytes(connection, "", 1s).is_closed() }

test "a client that stops partway through a line is cut off after a minute" with scenarios {
  sent = each("S", "STATUS\nSTO", " ")
  has_spoken = each(false, true)
  with_server(() => {
    _ = write_bytes("stuck", if has_spoken { "STATUS\n" } else { "" }, 1s)
    wait(1h)
    _ = write_bytes("stuck", sent, 1s)
    wait(55s)
    expect not has_hung_up("stuck")
    wait(5s)
    expect has_hung_up("stuck")
  })
}

test "a client that doesn't read its replies is cut off after a minute" with scenarios {
  (pause, is_cut_off) = each((55s, false), (65s, true))
  with_server(() => {
    run(["ARM 1", "INSERT A NEW 1GB", "ROLL", "MARK {"x".repeat(200)}"])
    _ = write_bytes("deaf", "TAKE 1\n".repeat(500), 0s)
    wait(pause)
    expect has_hung_up("deaf") == is_cut_off
  })
}

test "a STOP that's stuck behind unread replies doesn't run once its client is gone"
    with scenarios {
  hangs_up = each(false, true)
  with_server(() => {
    run(["ARM 1", "INSERT A NEW 1GB", "ROLL"])
    _ = write_bytes("deaf", "STATUS\n".repeat(500) + "STOP\n", 0s)
    wait(30s)
    if hangs_up { close("deaf") }
    wait(2m)
    expect status("state") == "rolling"
  })
}

// ## Time

fn sample() -> Int {
  status("sample").to_int() else panic("the sample isn't a number")
}

test "manual time only moves when it's told to" with scenarios {
  with_server(() => {
    wait(10s)
    expect sample() == 0
    run(["SIM WAIT 2s", "SIM WAIT 7"])
    expect sample() == 96_007
  })
}

test "real time passes by itself, and can be skipped too" with scenarios {
  with_real_time_server(() => {
    first = sample()
    since = checkpoint()
    wait(10s)
    run(["SIM WAIT 1m"])
    last = sample()
    elapsed_ms = checkpoint().at - since.at
    expect last - first == (60_000 + elapsed_ms) * 48
  })
}

test "the clock runs on from where it was set" with scenarios {
  with_server(() => {
    run(["SIM WAIT 3s"])
    expect status("timecode") == "00:00:03:00" and status("rate") == "25"
    run(["CLOCK 14:00:59;00 29.97df", "SIM WAIT 1001ms"])
    expect status("timecode") == "14:01:00;02" and status("rate") == "29.97df"
    expect ask("CLOCK 14:00:00:24 24") == "ERR bad_argument"
    expect ask("CLOCK 14:00:00:00 26") == "ERR bad_argument"
  })
}

test "the clock takes every rate, and starts its frame at the very sample" with scenarios {
  with_server(() => {
    for (rate, frame_length) in [
      ("23.976", 2002),
      ("24", 2000),
      ("25", 1920),
      ("29.97", 1602),
      ("30", 1600),
    ] {
      run(["SIM WAIT 7", "CLOCK 10:00:00:00 {rate}", "SIM WAIT {frame_length - 1}"])
      expect status("rate") == rate and status("timecode") == "10:00:00:00"
      run(["SIM WAIT 1"])
      expect status("timecode") == "10:00:00:01"
    }
  })
}

test "drop-frame timecode runs on through midnight and a change of card" with scenarios {
  with_server(() => {
    run(["ARM 1", "INSERT A NEW 288kB", "INSERT B NEW 1GB", "CLOCK 23:59:58:00 29.97df", "ROLL"])
    run(["SIM WAIT 96096"])
    expect ask("MARK") == "OK take=1 mark=1 sample=96096 timecode=00:00:00;00"
    run(["SIM WAIT 2882880", "STOP", "SIM WAIT 1s"])
    expect list("TAKE 1")[1..] == [
      "saved from=0 to=96000 in=23:59:58;00 out=23:59:59;29 card=1",
      "saved from=96000 to=2978976 in=23:59:59;29 out=00:01:00;02 card=2",
      "marked mark=1 sample=96096 timecode=00:00:00;00 note=",
    ]
  })
}

// ## Cards

test "a card that's full or has failed is still so when it's put back" with scenarios {
  with_server(() => {
    run(["ARM 1", "INSERT A NEW 1kB", "INSERT B NEW 1GB", "SIM FAIL B", "ROLL", "SIM WAIT 1s"])
    run(["EJECT A", "EJECT B", "INSERT A 2", "INSERT B 1"])
    expect list("CARDS") == [
      "card=1 slot=B state=full capacity=1000 free=1",
      "card=2 slot=A state=failed capacity=1000000000 free=1000000000",
    ]
    expect status("remaining") == "0" and status("writing") == "none"
  })
}

test "a card keeps its speed when it's moved and erased" with scenarios {
  with_server(() => {
    run(["ARM 1", "INSERT A NEW 1GB", "SIM SPEED A 72kB", "EJECT A", "INSERT B 1", "ERASE 1"])
    run(["ROLL", "SIM WAIT 10s"])
    expect pieces(1) == ["saved from=0 to=240000 card=1", "buffered from=240000 to=480000"]
  })
}

test "a card is full with 23 bytes free, and ready with 24" with scenarios {
  with_server(() => {
    run(["ARM 1", "INSERT A NEW 23"])
    expect list("CARDS") == ["card=1 slot=A state=full capacity=23 free=23"]
    expect ask("ROLL") == "ERR no_card"
    run(["INSERT B NEW 24"])
    expect list("CARDS")[1] == "card=2 slot=B state=ready capacity=24 free=24"
    run(["ROLL", "SIM WAIT 100ms"])
    expect pieces(1) == ["saved from=0 to=8 card=2", "buffered from=8 to=4800"]
    expect status("state") == "rolling" and status("writing") == "none"
  })
}

test "cards can be swapped between the slots" with scenarios {
  with_server(() => {
    expect list("CARDS").is_empty()
    expect ask("INSERT A NEW 32GB") == "OK card=1"
    expect ask("INSERT A NEW 1GB") == "ERR slot_occupied"
    expect ask("INSERT B 1") == "ERR card_already_inserted"
    expect ask("INSERT B 2") == "ERR no_such_card"
    expect ask("EJECT B") == "ERR slot_empty"
    expect ask("EJECT A") == "OK card=1"
    expect ask("INSERT B 1") == "OK card=1"
    run(["INSERT A NEW 5MB", "EJECT A"])
    expect ask("INSERT B 2") == "ERR slot_occupied"
    expect list("CARDS") == [
      "card=1 slot=B state=ready capacity=32000000000 free=32000000000",
      "card=2 slot=none state=ready capacity=5000000 free=5000000",
    ]
  })
}

// Sends each line from its own client at the same time, and returns the replies in sorted order.
// `simulate` runs this many times, and changes the order of the server's tasks.
fn race(lines: [Str]) -> List<Text> {
  simulate(only: [], () => tasks.map_index(lines.size, i => ask(lines[i], "client-{i}"))).sorted()
}

test "clients can't put one card in both slots at once" with scenarios {
  with_server(() => {
    run(["INSERT A NEW 1GB", "EJECT A"])
    expect race(["INSERT A 1", "INSERT B 1"]) == ["ERR card_already_inserted", "OK card=1"]
  })
}

// ## Takes

test "a take needs a track and a card, and keeps its settings while it rolls" with scenarios {
  with_server(() => {
    expect ask("STOP") == "ERR not_rolling"
    expect ask("ROLL") == "ERR no_tracks"
    run(["ARM 1,2"])
    expect ask("ROLL") == "ERR no_card"
    run(["INSERT B NEW 1MB"])
    expect ask("ROLL") == "OK take=1"
    expect status("state") == "rolling" and status("writing") == "B"
    for line in ["ROLL", "ARM 1", "CLOCK 01:00:00:00 25"] { expect ask(line) == "ERR rolling" }

    run(["SIM WAIT 1050ms"])
    expect ask("STOP") == "OK take=1"
    expect status("state") == "draining" and status("buffered") == "2400"
    run(["SIM WAIT 50ms"])
    expect status("state") == "idle" and status("writing") == "none"
    expect list("CARDS") == ["card=1 slot=B state=ready capacity=1000000 free=697600"]
  })
}

test "a take keeps rolling while nobody is connected" with scenarios {
  with_real_time_server(() => {
    run(["ARM 1", "PRERECORD 0", "INSERT A NEW 144MB", "INSERT B NEW 1GB", "ROLL"])
    close("app")
    wait(1h)
    run(["STOP"])
    wait(1s)

    lines = list("TAKE 1")
    expect lines.size == 3 and lines[0].ends_with(" lost=0 erased=0 mirrored=0 destroyed=0")
    expect lines[1].contains(" out=00:16:40:") and lines[1].ends_with(" card=1")
    expect lines[2].contains(" out=01:00:00:") and lines[2].ends_with(" card=2")
  })
}

test "clients that press the button together start one take" with scenarios {
  with_server(() => {
    run(["ARM 1", "INSERT A NEW 1GB"])
    expect race(["ROLL", "ROLL", "ROLL"]) == ["ERR rolling", "ERR rolling", "OK take=1"]
  })
}

test "a take lists its pieces, with the timecodes that it was recorded with" with scenarios {
  with_server(() => {
    run([
      "ARM 1,2",
      "PRERECORD 0",
      "CLOCK 10:00:00:00 25",
      "INSERT A NEW 720kB",
      "INSERT B NEW 1GB",
    ])
    run(["SIM WAIT 1s", "ROLL", "SIM WAIT 4040ms"])
    first = "from=48000 to=241920 in=10:00:01:00 out=10:00:05:01 rolled_at=48000 rate=25 tracks=1,2"
    expect list("TAKE 1") == [
      "take=1 state=rolling {first} lost=0 erased=0 mirrored=0 destroyed=0",
      "saved from=48000 to=168000 in=10:00:01:00 out=10:00:03:12 card=1",
      "saved from=168000 to=240000 in=10:00:03:12 out=10:00:05:00 card=2",
      "buffered from=240000 to=241920 in=10:00:05:00 out=10:00:05:01",
    ]

    run(["STOP", "CLOCK 20:00:00:00 24", "ARM 3", "ROLL", "SIM WAIT 1s", "STOP"])
    second =
      "from=241920 to=289920 in=20:00:00:00 out=20:00:01:00 rolled_at=241920 rate=24 tracks=3"
    takes = list("TAKES")
    expect takes == [
      "take=1 state=done {first} lost=0 erased=0 mirrored=0 destroyed=0",
      "take=2 state=draining {second} lost=0 erased=0 mirrored=0 destroyed=0",
    ]
    expect list("TAKES 1") == takes[1..] and list("TAKES 99").is_empty()
    for line in ["TAKE 0", "TAKE 3"] { expect ask(line) == "ERR no_such_take" }
  })
}

test "the prerecord has the timecodes that lead up to the button" with scenarios {
  with_server(() => {
    expect status("prerecord") == "5"
    expect ask("PRERECORD 31") == "ERR bad_argument"
    run(["ARM 1", "INSERT A NEW 1GB", "SIM WAIT 1m", "PRERECORD 10", "CLOCK 00:00:02:00 25"])
    expect status("prerecord") == "10"
    run(["ROLL", "STOP", "SIM WAIT 100ms"])
    expect list("TAKE 1")[1..]
      == ["saved from=2400000 to=2880000 in=23:59:52:00 out=00:00:02:00 card=1"]
  })
}

test "marks are listed after the pieces of their own take" with scenarios {
  with_server(() => {
    expect ask("MARK early") == "ERR not_rolling"
    run(["ARM 1", "INSERT A NEW 1GB", "CLOCK 09:00:00:00 25", "ROLL", "SIM WAIT 2s"])
    expect ask("MARK door slams") == "OK take=1 mark=1 sample=96000 timecode=09:00:02:00"
    run(["SIM WAIT 1s", "MARK", "STOP", "ROLL"])
    expect ask("MARK") == "OK take=2 mark=1 sample=144000 timecode=09:00:03:00"
    expect list("TAKE 1")[2..] == [
      "marked mark=1 sample=96000 timecode=09:00:02:00 note=door slams",
      "marked mark=2 sample=144000 timecode=09:00:03:00 note=",
    ]
  })
}

test "pasted Hebrew is marked, and listed with its direction marks" with scenarios {
  note = each("שלום\u{200F}", "\u{2068}דנה\u{2069} enters", "{"x".repeat(197)}\u{200F}")
  with_server(() => {
    run(["ARM 1", "INSERT A NEW 1GB", "ROLL"])
    expect ask("MARK {note}") == "OK take=1 mark=1 sample=0 timecode=00:00:00:00"
    for refused in ["a\tb", "a\u{85}b", "a\u{2028}b", "{"x".repeat(198)}\u{200F}"] {
      expect ask("MARK {refused}") == "ERR bad_argument"
    }

    expect list("TAKE 1")[1..] == ["marked mark=1 sample=0 timecode=00:00:00:00 note={note}"]
  })
}

test "a note that isn't UTF-8 is refused, and the STOP behind it still runs" with scenarios {
  with_server(() => {
    run(["ARM 1", "INSERT A NEW 1GB", "ROLL"])
    reply = write_bytes("app", concat(["MARK caf", [0xE9], "\nSTOP\n"]), 1s)
    expect reply.bytes() == "ERR bad_argument\nOK take=1\n"
    expect status("state") == "idle"
  })
}

// ## Faults

test "a take survives one failed card, and lists what it lost after the second" with scenarios {
  with_server(() => {
    expect ask("SIM FAIL A") == "ERR slot_empty"
    run(["ARM 1", "INSERT A NEW 1GB", "INSERT B NEW 1GB", "ROLL", "SIM WAIT 1s", "SIM FAIL A"])
    run(["SIM WAIT 1s", "SIM FAIL B", "SIM WAIT 40s", "STOP"])
    expect ask("ROLL") == "ERR no_card"
    run(["EJECT A", "INSERT A NEW 1GB", "SIM WAIT 1s"])

    lines = list("TAKE 1")
    expect lines[0].ends_with(" lost=480000 erased=0 mirrored=0 destroyed=0")
    expect lines[1..] == [
      "saved from=0 to=48000 in=00:00:00:00 out=00:00:01:00 card=1",
      "saved from=48000 to=96000 in=00:00:01:00 out=00:00:02:00 card=2",
      "lost from=96000 to=576000 in=00:00:02:00 out=00:00:12:00 reason=no_card",
      "saved from=576000 to=2016000 in=00:00:12:00 out=00:00:42:00 card=3",
    ]

    expect list("CARDS")[0] == "card=1 slot=none state=failed capacity=1000000000 free=999856000"
  })
}

test "the buffer carries a take through a stalled card" with scenarios {
  with_server(() => {
    expect ask("SIM SPEED A 0") == "ERR slot_empty"
    run(["ARM 1,2", "INSERT A NEW 1GB", "ROLL", "SIM SPEED A 0", "SIM WAIT 30s"])
    expect status("buffered") == "1440000"
    run(["SIM SPEED A 576kB", "SIM WAIT 30s"])
    expect list("TAKE 1")[1..] == ["saved from=0 to=2880000 in=00:00:00:00 out=00:01:00:00 card=1"]
  })
}

test "a take lists what it lost to a card that stalled for too long" with scenarios {
  with_server(() => {
    run(["ARM 1", "INSERT A NEW 1GB", "SIM SPEED A 0", "ROLL", "SIM WAIT 31s"])
    run(["SIM SPEED A 20MB", "SIM WAIT 1s"])
    lines = list("TAKE 1")
    expect lines[0].ends_with(" lost=48000 erased=0 mirrored=0 destroyed=0")
    expect lines[1..] == [
      "lost from=0 to=48000 in=00:00:00:00 out=00:00:01:00 reason=slow_card",
      "saved from=48000 to=1536000 in=00:00:01:00 out=00:00:32:00 card=1",
    ]
  })
}

test "a slow card costs a take that has stopped only what didn't fit" with scenarios {
  with_server(() => {
    run(["ARM 1", "INSERT A NEW 1GB", "SIM SPEED A 0", "ROLL", "SIM WAIT 30s", "SIM WAIT 1000"])
    run(["STOP", "SIM SPEED A 3kB", "SIM WAIT 3800"])
    expect list("TAKE 1")[1..] == [
      "saved from=0 to=100 in=00:00:00:00 out=00:00:00:00 card=1",
      "lost from=100 to=1000 in=00:00:00:00 out=00:00:00:00 reason=slow_card",
      "buffered from=1000 to=1441000 in=00:00:00:00 out=00:00:30:00",
    ]
  })
}

test "a slow card that's writing costs a rolling take 5 more seconds" with scenarios {
  with_server(() => {
    run(["ARM 1", "INSERT A NEW 1GB", "SIM SPEED A 72kB", "ROLL", "SIM WAIT 60100ms"])
    expect list("TAKE 1")[1..] == [
      "saved from=0 to=1442400 in=00:00:00:00 out=00:00:30:01 card=1",
      "lost from=1442400 to=1684800 in=00:00:30:01 out=00:00:35:02 reason=slow_card",
      "buffered from=1684800 to=2884800 in=00:00:35:02 out=00:01:00:02",
    ]
  })
}

test "a destroyed card loses its sound, and the take carries on with the other" with scenarios {
  with_server(() => {
    run(["ARM 1", "INSERT A NEW 1GB", "INSERT B NEW 1GB", "ROLL", "SIM WAIT 1s"])
    expect ask("SIM DESTROY 1") == "OK"
    run(["SIM WAIT 1s"])
    lines = list("TAKE 1")
    expect lines[0].ends_with(" lost=0 erased=0 mirrored=0 destroyed=48000")
    expect lines[1..] == [
      "destroyed from=0 to=48000 in=00:00:00:00 out=00:00:01:00 card=1",
      "saved from=48000 to=96000 in=00:00:01:00 out=00:00:02:00 card=2",
    ]
    for number in [0, 3] { expect ask("SIM DESTROY {number}") == "ERR no_such_card" }
  })
}

test "a card stays destroyed, and is otherwise a failed card" with scenarios {
  with_server(() => {
    run(["ARM 1", "INSERT A NEW 1GB", "ROLL", "SIM WAIT 1s", "STOP", "ERASE 1", "EJECT A"])
    run(["SIM DESTROY 1", "SIM DESTROY 1"])
    expect ask("ERASE 1") == "ERR card_not_inserted"
    run(["INSERT B 1", "SIM FAIL B", "SIM SPEED B 1MB"])
    expect list("CARDS") == ["card=1 slot=B state=destroyed capacity=1000000000 free=1000000000"]
    expect ask("ERASE 1") == "ERR card_failed" and ask("ROLL") == "ERR no_card"
    expect status("remaining") == "0"

    // Its sound had already been erased.
    expect list("TAKE 1")[0].ends_with(" erased=48000 mirrored=0 destroyed=0")
  })
}

// ## Erasing

test "a card can't be erased until its take has left the buffer" with scenarios {
  with_server(() => {
    run(["ARM 1", "INSERT A NEW 1GB", "INSERT B NEW 1GB", "ROLL"])
    expect ask("ERASE 1") == "ERR card_being_written"
    expect ask("ERASE 2") == "OK"
    run(["SIM SPEED A 0", "SIM WAIT 5s", "STOP", "SIM WAIT 5s"])
    expect ask("ERASE 1") == "ERR card_being_written"
    run(["SIM SPEED A 20MB", "SIM WAIT 1s"])
    expect ask("ERASE 1") == "OK"

    run(["EJECT A", "SIM FAIL B"])
    expect ask("ERASE 1") == "ERR card_not_inserted"
    expect ask("ERASE 2") == "ERR card_failed"
    expect ask("ERASE 3") == "ERR no_such_card"
  })
}

test "the only card can't be erased until its take is done" with scenarios {
  with_server(() => {
    run(["ARM 1", "INSERT A NEW 1440kB", "ROLL", "SIM WAIT 20s"])
    expect ask("ERASE 1") == "ERR take_not_done"
    lines = list("TAKE 1")
    expect lines[0].ends_with(" erased=0 mirrored=0 destroyed=0")
    expect lines[1] == "saved from=0 to=480000 in=00:00:00:00 out=00:00:10:00 card=1"

    run(["STOP"])
    expect status("state") == "draining" and ask("ERASE 1") == "ERR take_not_done"
    run(["INSERT B NEW 1GB", "SIM WAIT 1s"])
    expect list("TAKE 1")[0].starts_with("take=1 state=done ")
    expect ask("ERASE 1") == "OK"
    expect list("TAKE 1")[0].ends_with(" erased=480000 mirrored=0 destroyed=0")
  })
}

test "two cards can take turns if they're copied, and the take lists what was erased"
    with scenarios {
  with_server(() => {
    run(["ARM 1", "INSERT A NEW 288kB", "INSERT B NEW 288kB", "ROLL", "SIM WAIT 3s"])
    expect ask("ERASE 2") == "ERR card_being_written"
    expect ask("ERASE 1") == "ERR take_not_done"
    run(["EJECT A", "INSERT A 1", "ERASE 1", "SIM WAIT 4s"])
    for line in ["ERASE 1", "ERASE 2"] { expect ask(line) == "ERR take_not_done" }

    lines = list("TAKE 1")
    expect lines[0].ends_with(" lost=0 erased=96000 mirrored=0 destroyed=0")
    expect lines[1..] == [
      "erased from=0 to=96000 in=00:00:00:00 out=00:00:02:00 card=1",
      "saved from=96000 to=192000 in=00:00:02:00 out=00:00:04:00 card=2",
      "saved from=192000 to=288000 in=00:00:04:00 out=00:00:06:00 card=1",
      "buffered from=288000 to=336000 in=00:00:06:00 out=00:00:07:00",
    ]
  })
}

test "sound of a take that's done doesn't protect its card" with scenarios {
  with_server(() => {
    run(["ARM 1", "INSERT A NEW 288kB", "INSERT B NEW 1GB", "ROLL", "SIM WAIT 3s", "STOP"])
    run(["ROLL", "SIM WAIT 1s", "ERASE 1"])
    expect list("TAKE 1")[0].ends_with(" erased=96000 mirrored=0 destroyed=0")
    expect list("TAKE 2")[0].ends_with(" erased=0 mirrored=0 destroyed=0")
  })
}

test "a card that goes back in the other slot is protected by just its new sound" with scenarios {
  (speed, reply) = each(("0", "OK"), ("30", "ERR take_not_done"))
  with_server(() => {
    run(["ARM 1", "INSERT A NEW 1GB", "ROLL", "SIM WAIT 1s", "EJECT A", "INSERT B 1"])
    run(["SIM SPEED B {speed}", "SIM WAIT 100ms", "INSERT A NEW 1GB", "SIM WAIT 30s"])
    expect ask("ERASE 1") == reply
  })
}

test "every other refusal comes before take_not_done" with scenarios {
  with_server(() => {
    run(["ARM 1", "INSERT A NEW 1GB", "ROLL", "SIM WAIT 1s"])
    expect ask("ERASE 1") == "ERR card_being_written"
    run(["SIM FAIL A"])
    expect ask("ERASE 1") == "ERR card_failed"
    run(["EJECT A"])
    expect ask("ERASE 1") == "ERR card_not_inserted"
  })
}

test "an erasure that races with an ejection never gets the take's sound" with scenarios {
  with_server(() => {
    run(["ARM 1", "INSERT A NEW 144kB", "ROLL", "SIM WAIT 2s"])
    replies = race(["ERASE 1", "EJECT A"])
    expect replies == ["ERR take_not_done", "OK card=1"]
      or replies == ["ERR card_not_inserted", "OK card=1"]
    expect list("TAKE 1")[0].ends_with(" erased=0 mirrored=0 destroyed=0")
  })
}

test "an erasure that races with the button comes before the take or not at all" with scenarios {
  with_server(() => {
    run(["ARM 1", "INSERT A NEW 1MB", "ROLL", "SIM WAIT 1s", "STOP"])
    replies = race(["ERASE 1", "ROLL"])
    run(["SIM WAIT 1s"])
    was_erased = replies == ["OK", "OK take=2"]
    expect was_erased or replies == ["ERR card_being_written", "OK take=2"]
    expect list("TAKE 1")[1].starts_with(if was_erased { "erased " } else { "saved " })
    expect list("TAKE 2")[1].starts_with("saved from=48000 to=96000 ")
  })
}

// ## Remaining time

test "the remaining time follows the armed tracks and the cards that work" with scenarios {
  with_server(() => {
    run(["INSERT A NEW 16GB", "INSERT B NEW 16GB"])
    expect status("remaining_time") == "00:00:00"
    run(["ARM 1,2"])
    expect status("remaining_time") == "30:51:46"
    run(["ARM 1,2,3,4,5,6,7,8"])
    expect status("remaining_time") == "07:42:52"
    run(["SIM FAIL B"])
    expect status("remaining_time") == "03:51:23"
    run(["EJECT A"])
    expect status("remaining") == "0"
  })
}

test "a prerecord that's set during a take is only held back once that take stops" with scenarios {
  with_server(() => {
    run(["ARM 1", "INSERT A NEW 14400kB", "SIM WAIT 60s", "ROLL", "SIM WAIT 10s"])
    expect status("remaining") == "4079992"
    expect ask("PRERECORD 30") == "OK" and status("remaining") == "4079992"
    run(["STOP"])
    expect status("remaining") == "2639992"
    run(["SIM WAIT 60s", "ROLL"])
    expect starts() == ["from=2640000", "from=4800000"]
  })
}

// ## Mirroring

fn with_mirroring(scenario: fn()) {
  with_server(() => {
    run(["ARM 1", "MIRROR on"])
    scenario()
  })
}

fn insert_two_big_cards() { run(["INSERT A NEW 1GB", "INSERT B NEW 1GB"]) }

// The lines of a take's pieces, without their timecodes.
fn pieces(number: Int) -> List<Text> {
  list("TAKE {number}")[1..]
    .map(line => line.words().filter(word => word.cut('=').0 is not "in" | "out").join(" "))
}

// Where each take starts.
fn starts() -> List<Text> { list("TAKES").map(line => "{line.words().list()[2]}") }

// The totals that end a take's line.
fn totals(number: Int) -> Text {
  list("TAKE {number}")[0].words().list().last_items(4).join(" ")
}

test "a mirrored take survives losing one card, but not both" with scenarios {
  with_mirroring(() => {
    insert_two_big_cards()
    run(["SIM WAIT 10s", "ROLL", "SIM WAIT 10s"])
    expect ask("STATUS").ends_with(
      " writing=A,B buffered=0 remaining=332613325 remaining_time=01:55:29 "
        + "mirror=on mirror_remaining=332613325"
    )
    for line in ["ERASE 1", "ERASE 2"] { expect ask(line) == "ERR card_being_written" }
    for line in ["MIRROR off", "MIRROR on"] { expect ask(line) == "ERR rolling" }

    run(["STOP"])
    span = "from=240000 to=960000 in=00:00:05:00 out=00:00:20:00"
    expect totals(1) == "lost=0 erased=0 mirrored=720000 destroyed=0"
    expect list("TAKE 1")[1..] == ["saved {span} card=1,2"]

    run(["EJECT A", "SIM DESTROY 1"])
    expect totals(1) == "lost=0 erased=0 mirrored=0 destroyed=0"
    expect list("TAKE 1")[1..] == ["saved {span} card=2"]
    expect list("CARDS")[0] == "card=1 slot=none state=destroyed capacity=1000000000 free=997840000"

    run(["SIM DESTROY 2"])
    expect totals(1) == "lost=0 erased=0 mirrored=0 destroyed=720000"
    expect list("TAKE 1")[1..] == ["destroyed {span} card=1,2"]
    expect ask("ERASE 2") == "ERR card_failed" and ask("SIM DESTROY 3") == "ERR no_such_card"
  })
}

test "a mirror that fills can be copied and erased, and then joins again" with scenarios {
  with_mirroring(() => {
    run(["INSERT A NEW 1440kB", "INSERT B NEW 2880kB"])
    expect status("remaining") == "719992" and status("mirror_remaining") == "239992"
    run(["ROLL", "SIM WAIT 12s"])
    expect status("writing") == "B"
    expect status("remaining") == "383992" and status("mirror_remaining") == "0"
    expect ask("ERASE 1") == "ERR take_not_done"
    run(["EJECT A", "INSERT A 1", "ERASE 1", "SIM WAIT 3s", "STOP"])
    expect totals(1) == "lost=0 erased=0 mirrored=144000 destroyed=0"
    expect pieces(1) == [
      "saved from=0 to=480000 card=2",
      "saved from=480000 to=576000 card=2",
      "saved from=576000 to=720000 card=1,2",
    ]
  })
}

test "the mirrored time allows for the buffer, and needs two cards that work" with scenarios {
  fault = each("EJECT B", "SIM FAIL B", "SIM DESTROY 2")
  with_mirroring(() => {
    run(["INSERT A NEW 1440023", "INSERT B NEW 2880023", "SIM SPEED A 0", "ROLL", "SIM WAIT 4s"])
    expect status("remaining") == "768000" and status("mirror_remaining") == "288000"
    run([fault])
    expect status("remaining") == "288000" and status("mirror_remaining") == "0"
  })
}

test "copying one card of a mirrored take doesn't let the other be erased" with scenarios {
  (slot, copied, other) = each(("A", 1, 2), ("B", 2, 1))
  with_mirroring(() => {
    run(["INSERT A NEW 144kB", "INSERT B NEW 144kB", "ROLL", "SIM WAIT 2s"])
    run(["EJECT {slot}", "INSERT {slot} {copied}", "ERASE {copied}"])
    expect ask("ERASE {other}") == "ERR take_not_done"
    expect pieces(1)[0] == "saved from=0 to=48000 card={other}"
  })
}

test "a mirror's short stall costs no copy" with scenarios {
  with_mirroring(() => {
    insert_two_big_cards()
    run(["SIM SPEED B 0", "ROLL", "SIM WAIT 15s", "STOP"])
    expect status("buffered") == "720000" and status("writing") == "A,B"
    for line in ["MIRROR off", "MIRROR on"] { expect ask(line) == "ERR draining" }
    run(["SIM SPEED B 20MB", "SIM WAIT 1s"])
    expect list("TAKE 1")[0].starts_with("take=1 state=done ") and status("writing") == "none"
    expect pieces(1) == ["saved from=0 to=720000 card=1,2"]
  })
}

test "a slow card sits out until the faster one has emptied the buffer" with scenarios {
  (fast, slow) = each(("A", "B"), ("B", "A"))
  with_mirroring(() => {
    run(["INSERT {fast} NEW 1GB", "INSERT {slow} NEW 1GB"])
    run(["SIM SPEED {fast} 288kB", "SIM SPEED {slow} 72kB", "ROLL", "SIM WAIT 50s"])
    expect status("writing") == "A,B" and ask("ERASE 2") == "ERR card_being_written"
    run(["SIM WAIT 20s"])
    expect totals(1) == "lost=0 erased=0 mirrored=1200000 destroyed=0"
    expect pieces(1) == [
      "saved from=0 to=957600 card=1,2",
      "saved from=957600 to=2875200 card=1",
      "saved from=2875200 to=3117600 card=1,2",
      "buffered from=3117600 to=3360000",
    ]
  })
}

test "when a card fills partway through a write, the other has the speed that's left"
    with scenarios {
  (small, large) = each(("A", "B"), ("B", "A"))
  with_mirroring(() => {
    run(["INSERT {small} NEW 7200", "INSERT {large} NEW 1GB", "SIM SPEED {large} 144kB"])
    run(["SIM WAIT 5s", "ROLL", "SIM WAIT 4800"])
    expect pieces(1) == [
      "saved from=0 to=2400 card=1,2",
      "saved from=2400 to=4800 card=2",
      "buffered from=4800 to=244800",
    ]
  })
}

test "cards join and leave a take, and each piece goes by its own copies" with scenarios {
  with_mirroring(() => {
    run(["INSERT B NEW 1GB", "ROLL", "SIM WAIT 1s", "INSERT A NEW 1GB", "SIM WAIT 1s"])
    run(["SIM FAIL B", "SIM WAIT 1s", "STOP"])
    expect totals(1) == "lost=0 erased=0 mirrored=48000 destroyed=0"
    expect pieces(1) == [
      "saved from=0 to=48000 card=1",
      "saved from=48000 to=96000 card=1,2",
      "saved from=96000 to=144000 card=2",
    ]

    run(["ERASE 2", "SIM DESTROY 2", "SIM DESTROY 1"])
    expect totals(1) == "lost=0 erased=48000 mirrored=0 destroyed=96000"
    expect pieces(1) == [
      "destroyed from=0 to=48000 card=1",
      "destroyed from=48000 to=96000 card=1,2",
      "erased from=96000 to=144000 card=2",
    ]
  })
}

test "cards that change slots between two writes stay in one piece" with scenarios {
  with_mirroring(() => {
    insert_two_big_cards()
    run(["ROLL", "SIM WAIT 1s", "EJECT A", "EJECT B", "INSERT A 2", "INSERT B 1", "SIM WAIT 1s"])
    expect pieces(1) == ["saved from=0 to=96000 card=1,2"]
  })
}

test "two stalled cards lose what doesn't fit, and then both get the rest" with scenarios {
  with_mirroring(() => {
    insert_two_big_cards()
    run(["SIM SPEED A 0", "SIM SPEED B 0", "ROLL", "SIM WAIT 31s"])
    run(["SIM SPEED A 20MB", "SIM SPEED B 20MB", "SIM WAIT 1s"])
    expect pieces(1)
      == ["lost from=0 to=48000 reason=slow_card", "saved from=48000 to=1536000 card=1,2"]
  })
}

test "turning mirroring off starts writing again in slot A" with scenarios {
  with_mirroring(() => {
    for line in ["MIRROR", "MIRROR yes"] { expect ask(line) == "ERR bad_argument" }
    run(["INSERT B NEW 1GB", "ROLL", "SIM WAIT 1s", "STOP", "INSERT A NEW 1GB", "MIRROR off"])
    run(["ROLL", "SIM WAIT 1s"])
    expect ask("STATUS").ends_with(
      " writing=A buffered=0 remaining=666570651 remaining_time=03:51:26 "
        + "mirror=off mirror_remaining=0"
    )
    run(["SIM DESTROY 2", "SIM WAIT 1s"])
    expect totals(2) == "lost=0 erased=0 mirrored=0 destroyed=48000"
    expect pieces(2)
      == ["destroyed from=48000 to=96000 card=2", "saved from=96000 to=144000 card=1"]
  })
}

test "MIRROR off doesn't move the writing if it was off already" with scenarios {
  with_server(() => {
    run(["ARM 1", "INSERT B NEW 1GB", "ROLL", "SIM WAIT 1s", "STOP", "INSERT A NEW 1GB"])
    run(["MIRROR off", "ROLL"])
    expect status("writing") == "B"
  })
}

test "a MIRROR that races with the button applies to all of the take or none" with scenarios {
  with_mirroring(() => {
    insert_two_big_cards()
    replies = race(["MIRROR off", "ROLL"])
    run(["SIM WAIT 1s"])
    is_off = replies == ["OK", "OK take=1"]
    expect is_off or replies == ["ERR rolling", "OK take=1"]
    expect pieces(1) == ["saved from=0 to=48000 card={if is_off { "1" } else { "1,2" }}"]
  })
}

// ## Long prerecords

test "the prerecord can be set to 30 seconds, and no more" with scenarios {
  with_server(() => {
    run(["ARM 1"])
    expect status("prerecord") == "5"
    for line in ["PRERECORD 11", "PRERECORD 30"] { expect ask(line) == "OK" }
    expect ask("PRERECORD 31") == "ERR bad_argument" and status("prerecord") == "30"
  })
}

test "a longer prerecord applies in full as soon as it's set" with scenarios {
  with_server(() => {
    run(["ARM 1", "INSERT A NEW 1GB", "SIM WAIT 60s", "PRERECORD 30", "ROLL"])
    expect status("buffered") == "1440000"
    run(["SIM WAIT 10s", "STOP"])
    lines = list("TAKE 1")
    expect lines[0].contains(" rolled_at=2880000 ")
    expect lines[1..] == ["saved from=1440000 to=3360000 in=00:00:30:00 out=00:01:10:00 card=1"]
  })
}

test "a long prerecord stops at the last take, or where a track was armed" with scenarios {
  with_server(() => {
    run([
      "ARM 1", "INSERT A NEW 1GB", "PRERECORD 30", "SIM WAIT 12s", "ROLL", "SIM WAIT 8s", "STOP",
    ])
    run(["SIM WAIT 18s", "ROLL", "SIM WAIT 2s", "STOP"])
    run(["SIM WAIT 40s", "ARM 1,2", "SIM WAIT 15s", "ROLL"])
    expect starts() == ["from=0", "from=960000", "from=3840000"]
  })
}

test "the remaining time holds back all of a long prerecord" with scenarios {
  with_server(() => {
    run(["ARM 1", "INSERT A NEW 14400kB", "PRERECORD 30", "SIM WAIT 60s"])
    expect status("remaining") == "3359992"
    run(["ROLL"])
    expect status("remaining") == "3359992"
    run(["SIM WAIT 3359992", "STOP", "SIM WAIT 1s"])
    expect list("TAKE 1")[0].starts_with("take=1 state=done ")
    expect pieces(1) == ["saved from=1440000 to=6239992 card=1"]
  })
}

test "a prerecord of 30 seconds leaves no room for a stall" with scenarios {
  with_server(() => {
    run(["ARM 1", "INSERT A NEW 1GB", "PRERECORD 30", "SIM SPEED A 0", "SIM WAIT 60s", "ROLL"])
    run(["SIM WAIT 2s", "SIM SPEED A 20MB", "SIM WAIT 1s"])
    expect pieces(1)
      == ["lost from=1440000 to=1536000 reason=slow_card", "saved from=1536000 to=3024000 card=1"]
  })
}

test "a prerecord can stretch the buffer to 60 seconds" with scenarios {
  with_stretched_buffer(30s, 30s, () => {
    run(["SIM SPEED A 144kB"])
    expect status("buffered") == "2880000"
    run(["SIM WAIT 40s"])
    expect status("buffered") == "2880000"
    for number in [1, 2] { expect totals(number).starts_with("lost=0 ") }
    expect list("TAKE 1")[0].starts_with("take=1 state=done ")
  })
}

test "a long prerecord goes straight to the other card if the first has stalled" with scenarios {
  with_server(() => {
    run(["ARM 1"])
    insert_two_big_cards()
    run(["PRERECORD 30", "SIM SPEED A 0", "SIM WAIT 60s", "ROLL", "SIM WAIT 1s"])
    expect totals(1).starts_with("lost=0 ")
    expect pieces(1) == ["saved from=1440000 to=2928000 card=2"]
  })
}

test "a long prerecord is mirrored, and is held back from the time on both cards" with scenarios {
  with_mirroring(() => {
    run(["INSERT A NEW 1GB", "INSERT B NEW 14400kB", "PRERECORD 15", "SIM WAIT 60s"])
    expect status("remaining") == "332613325" and status("mirror_remaining") == "4079992"
    run(["ROLL", "SIM WAIT 10s", "STOP"])
    expect totals(1) == "lost=0 erased=0 mirrored=1200000 destroyed=0"
    expect pieces(1) == ["saved from=2160000 to=3360000 card=1,2"]
  })
}

// ## Mirrors that are fast enough

test "inserting a faster mirror leaves no hole in the card that was keeping up" with scenarios {
  with_mirroring(() => {
    run(["INSERT A NEW 1GB", "SIM SPEED A 144kB", "PRERECORD 30", "SIM WAIT 1m", "ROLL"])
    run(["SIM WAIT 1s", "INSERT B NEW 1GB", "SIM WAIT 1m"])
    expect pieces(1) == [
      "saved from=1440000 to=1488000 card=1",
      "saved from=1488000 to=4368000 card=1,2",
      "buffered from=4368000 to=5808000",
    ]
  })
}

test "running past the mirrored time costs only the second copy of what's past it" with scenarios {
  with_mirroring(() => {
    run(["INSERT A NEW 1GB", "INSERT B NEW 14400kB", "PRERECORD 30", "SIM SPEED B 144kB"])
    run(["SIM WAIT 60s"])
    expect status("mirror_remaining") == "3359992"
    run(["ROLL", "SIM WAIT 71s", "STOP", "SIM WAIT 1m"])
    expect pieces(1)
      == ["saved from=1440000 to=6240000 card=1,2", "saved from=6240000 to=6288000 card=1"]
    expect list("CARDS")[1] == "card=2 slot=B state=full capacity=14400000 free=0"
  })
}

test "a wide take that's done, with no sound in it, doesn't make a mirror too slow" with scenarios {
  with_mirroring(() => {
    insert_two_big_cards()
    run(["SIM SPEED B 144kB", "PRERECORD 30", "SIM WAIT 1m", "ROLL", "STOP"])
    run(["ARM 1,2", "ROLL", "STOP"])
    expect list("TAKE 2")[0].starts_with("take=2 state=done ")
    run(["SIM WAIT 1m"])
    expect pieces(1) == ["saved from=1440000 to=2880000 card=1,2"]
  })
}

test "a mirror that's too slow for a wider take rejoins as soon as that take is done"
    with scenarios {
  with_mirroring(() => {
    insert_two_big_cards()
    run(["ARM 1,2", "SIM SPEED A 0", "SIM SPEED B 0", "ROLL", "SIM WAIT 21s", "STOP"])
    run(["ARM 1", "ROLL", "SIM SPEED A 576kB", "SIM SPEED B 144kB", "SIM WAIT 20s"])
    expect pieces(1) == ["saved from=0 to=1008000 card=1"]
    expect pieces(2)
      == ["saved from=1008000 to=1464000 card=1,2", "buffered from=1464000 to=1968000"]
  })
}

// Both mirrored cards have stalled for 25 seconds, and card 1 has just recovered.
fn after_a_long_stall(scenario: fn()) {
  with_mirroring(() => {
    insert_two_big_cards()
    run(["SIM SPEED A 0", "SIM SPEED B 0", "ROLL", "SIM WAIT 25s", "SIM SPEED A 20MB"])
    scenario()
  })
}

test "a mirror that's fast enough again gets all the sound that waited" with scenarios {
  after_a_long_stall(() => {
    run(["SIM SPEED B 288kB", "SIM WAIT 30s"])
    expect pieces(1) == ["saved from=0 to=2640000 card=1,2"]
  })
}

test "a mirror that's a byte a second too slow sits out until the buffer is empty" with scenarios {
  after_a_long_stall(() => {
    run(["SIM SPEED B 143999", "SIM WAIT 1s"])
    expect pieces(1) == [
      "saved from=0 to=1209600 card=1",
      "saved from=1209600 to=1247992 card=1,2",
      "buffered from=1247992 to=1248000",
    ]
  })
}

// ## Stalls in a stretched buffer

test "a missed write costs 100 ms, however far the buffer has stretched" with scenarios {
  with_stretched_buffer(30s, 30s, () => {
    run(["SIM SPEED A 144kB", "SIM WAIT 10m"])
    run(["SIM SPEED A 0", "SIM WAIT 100ms"])
    expect pieces(2) == [
      "saved from=1440000 to=28800000 card=1",
      "lost from=28800000 to=28804800 reason=slow_card",
      "buffered from=28804800 to=31684800",
    ]
    expect status("buffered") == "2880000"
  })
}

// Take 1 has left this much sound waiting for a stalled card. After the pause, take 2 has just
// rolled with 30 seconds more.
fn with_stretched_buffer(waiting: Duration, pause: Duration, scenario: fn()) {
  with_server(() => {
    run(["ARM 1", "INSERT A NEW 1GB", "PRERECORD 30", "SIM SPEED A 0", "ROLL"])
    run(["SIM WAIT {waiting}", "STOP", "SIM WAIT {pause}", "ROLL"])
    scenario()
  })
}

test "a stall pushes out an earlier take only as fast as time passes" with scenarios {
  with_stretched_buffer(20s, 60s, () => {
    run(["SIM WAIT 100ms"])
    expect list("TAKE 1")[0].starts_with("take=1 state=draining ")
    expect pieces(1) == ["lost from=0 to=4800 reason=slow_card", "buffered from=4800 to=960000"]

    run(["SIM WAIT 1900ms", "SIM SPEED A 20MB", "SIM WAIT 1s"])
    expect pieces(1)
      == ["lost from=0 to=96000 reason=slow_card", "saved from=96000 to=960000 card=1"]
    expect pieces(2) == ["saved from=2400000 to=3984000 card=1"]
    expect totals(2).starts_with("lost=0 ")
  })
}

test "with no card, a stretched buffer shrinks to 30 seconds after STOP" with scenarios {
  with_stretched_buffer(20s, 60s, () => {
    run(["STOP", "EJECT A", "SIM WAIT 5s"])
    expect pieces(1) == ["lost from=0 to=240000 reason=no_card", "buffered from=240000 to=960000"]
    expect status("buffered") == "2160000"

    run(["SIM WAIT 60s"])
    expect status("buffered") == "1440000"
    expect totals(1).starts_with("lost=960000 ") and totals(2).starts_with("lost=0 ")
  })
}

test "a slow write costs a stretched buffer what it fell short by, and 5 seconds" with scenarios {
  with_stretched_buffer(20s, 60s, () => {
    run(["SIM SPEED A 72kB", "SIM WAIT 100ms"])
    expect pieces(1) == [
      "saved from=0 to=2400 card=1",
      "lost from=2400 to=244800 reason=slow_card",
      "buffered from=244800 to=960000",
    ]
  })
}

test "every slow write costs a stretched buffer 5 more seconds" with scenarios {
  with_stretched_buffer(20s, 60s, () => {
    run(["SIM SPEED A 72kB", "SIM WAIT 500ms"])
    expect list("TAKE 1")[0].starts_with("take=1 state=done ")
    expect totals(1).starts_with("lost=950400 ")
    expect pieces(1) == [
      "saved from=0 to=2400 card=1",
      "lost from=2400 to=244800 reason=slow_card",
      "saved from=244800 to=247200 card=1",
      "lost from=247200 to=489600 reason=slow_card",
      "saved from=489600 to=492000 card=1",
      "lost from=492000 to=734400 reason=slow_card",
      "saved from=734400 to=736800 card=1",
      "lost from=736800 to=960000 reason=slow_card",
    ]
    expect pieces(2) == [
      "lost from=2400000 to=2419200 reason=slow_card",
      "saved from=2419200 to=2421600 card=1",
      "lost from=2421600 to=2664000 reason=slow_card",
      "buffered from=2664000 to=3864000",
    ]
  })
}

// ## Refusals

// Whether most of these are refused depends on what came before.
table Request         | line: Str {
  blank               | " "
  arm_stereo          | "ARM 1,2"
  arm_none            | "ARM none"
  arm_badly           | "ARM 3,9"
  set_prerecord       | "PRERECORD 10"
  set_long_prerecord  | "PRERECORD 30"
  set_prerecord_badly | "PRERECORD 31"
  set_clock           | "CLOCK 10:00:00:00 24"
  mirror_on           | "MIRROR on"
  mirror_off          | "MIRROR off"
  roll                | "ROLL"
  mark                | "MARK door"
  stop                | "STOP"
  show_take           | "TAKE 2"
  insert_a            | "INSERT A NEW 1MB"
  insert_b            | "INSERT B NEW 1GB"
  reinsert_a          | "INSERT A 2"
  reinsert_b          | "INSERT B 3"
  eject_a             | "EJECT A"
  eject_b             | "EJECT B"
  erase_first         | "ERASE 1"
  erase_second        | "ERASE 2"
  erase_third         | "ERASE 3"
  fail_a              | "SIM FAIL A"
  fail_b              | "SIM FAIL B"
  destroy_first       | "SIM DESTROY 1"
  destroy_third       | "SIM DESTROY 3"
  stall_a             | "SIM SPEED A 0"
  wait_briefly        | "SIM WAIT 250ms"
  wait_long           | "SIM WAIT 40s"
}

type Requests = List<Request> where it.size <= 24

// All that a client can find out about the recorder.
fn everything_shown() -> List<Text> {
  takes = list("TAKES")
  var lines = list("CARDS") + takes
  for number in 1..=takes.size { lines += list("TAKE {number}") }
  lines + [ask("STATUS")]
}

test "nothing has changed after any ERR in a shoot" (requests: Requests) with scenarios {
  with_server(() => {
    // Card 1 holds a finished take and is out of its slot, and card 2 is being written.
    run(["ARM 1", "INSERT A NEW 1MB", "ROLL", "SIM WAIT 1s", "STOP", "EJECT A"])
    run(["INSERT A NEW 2MB", "ROLL", "SIM WAIT 1050ms"])

    var earlier = everything_shown()
    for request in requests {
      reply = ask(request.line)
      later = everything_shown()
      expect reply.starts_with("OK") or reply.starts_with("ERR ")
      if reply.starts_with("ERR ") { expect later == earlier }
      earlier = later
    }
  })
}
