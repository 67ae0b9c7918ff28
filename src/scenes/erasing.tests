// When a card may be erased, and what its takes then list.
import server/scenarios
import ../main { ask, list, race, run, status, with_server }

test "a card can't be erased until its take has left the buffer" with scenarios {
  with_server(() => {
    run(["ARM 1", "INSERT A NEW 1GB", "INSERT B NEW 1GB", "ROLL"])
    expect ask("ERASE 1") == "ERR card_being_written"
    expect ask("ERASE 2") == "OK"
    run(["SIM SPEED A 0", "SIM WAIT 5s", "STOP", "SIM WAIT 5s"])
    expect ask("ERASE 1") == "ERR card_being_written"
    run(["SIM SPEED A 20MB", "SIM WAIT 1s"])
    expect ask("ERASE 1") == "OK"

    run(["EJECT A", "SIM FAIL B"])
    expect ask("ERASE 1") == "ERR card_not_inserted"
    expect ask("ERASE 2") == "ERR card_failed"
    expect ask("ERASE 3") == "ERR no_such_card"
  })
}

test "the only card can't be erased until its take is done" with scenarios {
  with_server(() => {
    run(["ARM 1", "INSERT A NEW 1440kB", "ROLL", "SIM WAIT 20s"])
    expect ask("ERASE 1") == "ERR take_not_done"
    lines = list("TAKE 1")
    expect lines[0].ends_with(" erased=0 mirrored=0 destroyed=0")
    expect lines[1] == "saved from=0 to=480000 in=00:00:00:00 out=00:00:10:00 card=1"

    run(["STOP"])
    expect status("state") == "draining" and ask("ERASE 1") == "ERR take_not_done"
    run(["INSERT B NEW 1GB", "SIM WAIT 1s"])
    expect list("TAKE 1")[0].starts_with("take=1 state=done ")
    expect ask("ERASE 1") == "OK"
    expect list("TAKE 1")[0].ends_with(" erased=480000 mirrored=0 destroyed=0")
  })
}

test "two cards can take turns if they're copied, and the take lists what was erased"
    with scenarios {
  with_server(() => {
    run(["ARM 1", "INSERT A NEW 288kB", "INSERT B NEW 288kB", "ROLL", "SIM WAIT 3s"])
    expect ask("ERASE 2") == "ERR card_being_written"
    expect ask("ERASE 1") == "ERR take_not_done"
    run(["EJECT A", "INSERT A 1", "ERASE 1", "SIM WAIT 4s"])
    for line in ["ERASE 1", "ERASE 2"] { expect ask(line) == "ERR take_not_done" }

    lines = list("TAKE 1")
    expect lines[0].ends_with(" lost=0 erased=96000 mirrored=0 destroyed=0")
    expect lines[1..] == [
      "erased from=0 to=96000 in=00:00:00:00 out=00:00:02:00 card=1",
      "saved from=96000 to=192000 in=00:00:02:00 out=00:00:04:00 card=2",
      "saved from=192000 to=288000 in=00:00:04:00 out=00:00:06:00 card=1",
      "buffered from=288000 to=336000 in=00:00:06:00 out=00:00:07:00",
    ]
  })
}

test "sound of a take that's done doesn't protect its card" with scenarios {
  with_server(() => {
    run(["ARM 1", "INSERT A NEW 288kB", "INSERT B NEW 1GB", "ROLL", "SIM WAIT 3s", "STOP"])
    run(["ROLL", "SIM WAIT 1s", "ERASE 1"])
    expect list("TAKE 1")[0].ends_with(" erased=96000 mirrored=0 destroyed=0")
    expect list("TAKE 2")[0].ends_with(" erased=0 mirrored=0 destroyed=0")
  })
}

test "a card that goes back in the other slot is protected by just its new sound" with scenarios {
  (speed, reply) = each(("0", "OK"), ("30", "ERR take_not_done"))
  with_server(() => {
    run(["ARM 1", "INSERT A NEW 1GB", "ROLL", "SIM WAIT 1s", "EJECT A", "INSERT B 1"])
    run(["SIM SPEED B {speed}", "SIM WAIT 100ms", "INSERT A NEW 1GB", "SIM WAIT 30s"])
    expect ask("ERASE 1") == reply
  })
}

test "every other refusal comes before take_not_done" with scenarios {
  with_server(() => {
    run(["ARM 1", "INSERT A NEW 1GB", "ROLL", "SIM WAIT 1s"])
    expect ask("ERASE 1") == "ERR card_being_written"
    run(["SIM FAIL A"])
    expect ask("ERASE 1") == "ERR card_failed"
    run(["EJECT A"])
    expect ask("ERASE 1") == "ERR card_not_inserted"
  })
}

test "an erasure that races with an ejection never gets the take's sound" with scenarios {
  with_server(() => {
    run(["ARM 1", "INSERT A NEW 144kB", "ROLL", "SIM WAIT 2s"])
    replies = race(["ERASE 1", "EJECT A"])
    expect replies == ["ERR take_not_done", "OK card=1"]
      or replies == ["ERR card_not_inserted", "OK card=1"]
    expect list("TAKE 1")[0].ends_with(" erased=0 mirrored=0 destroyed=0")
  })
}

test "an erasure that races with the button comes before the take or not at all" with scenarios {
  with_server(() => {
    run(["ARM 1", "INSERT A NEW 1MB", "ROLL", "SIM WAIT 1s", "STOP"])
    replies = race(["ERASE 1", "ROLL"])
    run(["SIM WAIT 1s"])
    was_erased = replies == ["OK", "OK take=2"]
    expect was_erased or replies == ["ERR card_being_written", "OK take=2"]
    expect list("TAKE 1")[1].starts_with(if was_erased { "erased " } else { "saved " })
    expect list("TAKE 2")[1].starts_with("saved from=48000 to=96000 ")
  })
}
