// Rolling, listing and marking takes.
import server/scenarios { close, wait, write_bytes }
import ../main { ask, list, race, run, status, with_real_time_server, with_server }

test "a take needs a track and a card, and keeps its settings while it rolls" with scenarios {
  with_server(() => {
    expect ask("STOP") == "ERR not_rolling"
    expect ask("ROLL") == "ERR no_tracks"
    run(["ARM 1,2"])
    expect ask("ROLL") == "ERR no_card"
    run(["INSERT B NEW 1MB"])
    expect ask("ROLL") == "OK take=1"
    expect status("state") == "rolling" and status("writing") == "B"
    for line in ["ROLL", "ARM 1", "CLOCK 01:00:00:00 25"] { expect ask(line) == "ERR rolling" }

    run(["SIM WAIT 1050ms"])
    expect ask("STOP") == "OK take=1"
    expect status("state") == "draining" and status("buffered") == "2400"
    run(["SIM WAIT 50ms"])
    expect status("state") == "idle" and status("writing") == "none"
    expect list("CARDS") == ["card=1 slot=B state=ready capacity=1000000 free=697600"]
  })
}

test "a take keeps rolling while nobody is connected" with scenarios {
  with_real_time_server(() => {
    run(["ARM 1", "PRERECORD 0", "INSERT A NEW 144MB", "INSERT B NEW 1GB", "ROLL"])
    close("app")
    wait(1h)
    run(["STOP"])
    wait(1s)

    lines = list("TAKE 1")
    expect lines.size == 3 and lines[0].ends_with(" lost=0 erased=0 mirrored=0 destroyed=0")
    expect lines[1].contains(" out=00:16:40:") and lines[1].ends_with(" card=1")
    expect lines[2].contains(" out=01:00:00:") and lines[2].ends_with(" card=2")
  })
}

test "clients that press the button together start one take" with scenarios {
  with_server(() => {
    run(["ARM 1", "INSERT A NEW 1GB"])
    expect race(["ROLL", "ROLL", "ROLL"]) == ["ERR rolling", "ERR rolling", "OK take=1"]
  })
}

test "a take lists its pieces, with the timecodes that it was recorded with" with scenarios {
  with_server(() => {
    run([
      "ARM 1,2",
      "PRERECORD 0",
      "CLOCK 10:00:00:00 25",
      "INSERT A NEW 720kB",
      "INSERT B NEW 1GB",
    ])
    run(["SIM WAIT 1s", "ROLL", "SIM WAIT 4040ms"])
    first = "from=48000 to=241920 in=10:00:01:00 out=10:00:05:01 rolled_at=48000 rate=25 tracks=1,2"
    expect list("TAKE 1") == [
      "take=1 state=rolling {first} lost=0 erased=0 mirrored=0 destroyed=0",
      "saved from=48000 to=168000 in=10:00:01:00 out=10:00:03:12 card=1",
      "saved from=168000 to=240000 in=10:00:03:12 out=10:00:05:00 card=2",
      "buffered from=240000 to=241920 in=10:00:05:00 out=10:00:05:01",
    ]

    run(["STOP", "CLOCK 20:00:00:00 24", "ARM 3", "ROLL", "SIM WAIT 1s", "STOP"])
    second =
      "from=241920 to=289920 in=20:00:00:00 out=20:00:01:00 rolled_at=241920 rate=24 tracks=3"
    takes = list("TAKES")
    expect takes == [
      "take=1 state=done {first} lost=0 erased=0 mirrored=0 destroyed=0",
      "take=2 state=draining {second} lost=0 erased=0 mirrored=0 destroyed=0",
    ]
    expect list("TAKES 1") == takes[1..] and list("TAKES 99").is_empty()
    for line in ["TAKE 0", "TAKE 3"] { expect ask(line) == "ERR no_such_take" }
  })
}

// ## Marks

test "marks are listed after the pieces of their own take" with scenarios {
  with_server(() => {
    expect ask("MARK early") == "ERR not_rolling"
    run(["ARM 1", "INSERT A NEW 1GB", "CLOCK 09:00:00:00 25", "ROLL", "SIM WAIT 2s"])
    expect ask("MARK door slams") == "OK take=1 mark=1 sample=96000 timecode=09:00:02:00"
    run(["SIM WAIT 1s", "MARK", "STOP", "ROLL"])
    expect ask("MARK") == "OK take=2 mark=1 sample=144000 timecode=09:00:03:00"
    expect list("TAKE 1")[2..] == [
      "marked mark=1 sample=96000 timecode=09:00:02:00 note=door slams",
      "marked mark=2 sample=144000 timecode=09:00:03:00 note=",
    ]
  })
}

test "pasted Hebrew is marked, and listed with its direction marks" with scenarios {
  note = each("שלום\u{200F}", "\u{2068}דנה\u{2069} enters", "{"x".repeat(197)}\u{200F}")
  with_server(() => {
    run(["ARM 1", "INSERT A NEW 1GB", "ROLL"])
    expect ask("MARK {note}") == "OK take=1 mark=1 sample=0 timecode=00:00:00:00"
    for refused in ["a\tb", "a\u{85}b", "a\u{2028}b", "{"x".repeat(198)}\u{200F}"] {
      expect ask("MARK {refused}") == "ERR bad_argument"
    }

    expect list("TAKE 1")[1..] == ["marked mark=1 sample=0 timecode=00:00:00:00 note={note}"]
  })
}

test "a note that isn't UTF-8 is refused, and the STOP behind it still runs" with scenarios {
  with_server(() => {
    run(["ARM 1", "INSERT A NEW 1GB", "ROLL"])
    reply = write_bytes("app", concat(["MARK caf", [0xE9], "\nSTOP\n"]), 1s)
    expect reply.bytes() == "ERR bad_argument\nOK take=1\n"
    expect status("state") == "idle"
  })
}
