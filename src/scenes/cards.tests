// Cards that are swapped, fill, fail or are destroyed.
import server/scenarios
import ../main { ask, list, pieces, race, run, status, with_server }

test "cards can be swapped between the slots" with scenarios {
  with_server(() => {
    expect list("CARDS").is_empty()
    expect ask("INSERT A NEW 32GB") == "OK card=1"
    expect ask("INSERT A NEW 1GB") == "ERR slot_occupied"
    expect ask("INSERT B 1") == "ERR card_already_inserted"
    expect ask("INSERT B 2") == "ERR no_such_card"
    expect ask("EJECT B") == "ERR slot_empty"
    expect ask("EJECT A") == "OK card=1"
    expect ask("INSERT B 1") == "OK card=1"
    run(["INSERT A NEW 5MB", "EJECT A"])
    expect ask("INSERT B 2") == "ERR slot_occupied"
    expect list("CARDS") == [
      "card=1 slot=B state=ready capacity=32000000000 free=32000000000",
      "card=2 slot=none state=ready capacity=5000000 free=5000000",
    ]
  })
}

test "clients can't put one card in both slots at once" with scenarios {
  with_server(() => {
    run(["INSERT A NEW 1GB", "EJECT A"])
    expect race(["INSERT A 1", "INSERT B 1"]) == ["ERR card_already_inserted", "OK card=1"]
  })
}

test "a card is full with 23 bytes free, and ready with 24" with scenarios {
  with_server(() => {
    run(["ARM 1", "INSERT A NEW 23"])
    expect list("CARDS") == ["card=1 slot=A state=full capacity=23 free=23"]
    expect ask("ROLL") == "ERR no_card"
    run(["INSERT B NEW 24"])
    expect list("CARDS")[1] == "card=2 slot=B state=ready capacity=24 free=24"
    run(["ROLL", "SIM WAIT 100ms"])
    expect pieces(1) == ["saved from=0 to=8 card=2", "buffered from=8 to=4800"]
    expect status("state") == "rolling" and status("writing") == "none"
  })
}

test "a card keeps its speed when it's moved and erased" with scenarios {
  with_server(() => {
    run(["ARM 1", "INSERT A NEW 1GB", "SIM SPEED A 72kB", "EJECT A", "INSERT B 1", "ERASE 1"])
    run(["ROLL", "SIM WAIT 10s"])
    expect pieces(1) == ["saved from=0 to=240000 card=1", "buffered from=240000 to=480000"]
  })
}

test "a card that's full or has failed is still so when it's put back" with scenarios {
  with_server(() => {
    run(["ARM 1", "INSERT A NEW 1kB", "INSERT B NEW 1GB", "SIM FAIL B", "ROLL", "SIM WAIT 1s"])
    run(["EJECT A", "EJECT B", "INSERT A 2", "INSERT B 1"])
    expect list("CARDS") == [
      "card=1 slot=B state=full capacity=1000 free=1",
      "card=2 slot=A state=failed capacity=1000000000 free=1000000000",
    ]
    expect status("remaining") == "0" and status("writing") == "none"
  })
}

test "a take survives one failed card, and lists what it lost after the second" with scenarios {
  with_server(() => {
    expect ask("SIM FAIL A") == "ERR slot_empty"
    run(["ARM 1", "INSERT A NEW 1GB", "INSERT B NEW 1GB", "ROLL", "SIM WAIT 1s", "SIM FAIL A"])
    run(["SIM WAIT 1s", "SIM FAIL B", "SIM WAIT 40s", "STOP"])
    expect ask("ROLL") == "ERR no_card"
    run(["EJECT A", "INSERT A NEW 1GB", "SIM WAIT 1s"])

    lines = list("TAKE 1")
    expect lines[0].ends_with(" lost=480000 erased=0 mirrored=0 destroyed=0")
    expect lines[1..] == [
      "saved from=0 to=48000 in=00:00:00:00 out=00:00:01:00 card=1",
      "saved from=48000 to=96000 in=00:00:01:00 out=00:00:02:00 card=2",
      "lost from=96000 to=576000 in=00:00:02:00 out=00:00:12:00 reason=no_card",
      "saved from=576000 to=2016000 in=00:00:12:00 out=00:00:42:00 card=3",
    ]

    expect list("CARDS")[0] == "card=1 slot=none state=failed capacity=1000000000 free=999856000"
  })
}

test "a destroyed card loses its sound, and the take carries on with the other" with scenarios {
  with_server(() => {
    run(["ARM 1", "INSERT A NEW 1GB", "INSERT B NEW 1GB", "ROLL", "SIM WAIT 1s"])
    expect ask("SIM DESTROY 1") == "OK"
    run(["SIM WAIT 1s"])
    lines = list("TAKE 1")
    expect lines[0].ends_with(" lost=0 erased=0 mirrored=0 destroyed=48000")
    expect lines[1..] == [
      "destroyed from=0 to=48000 in=00:00:00:00 out=00:00:01:00 card=1",
      "saved from=48000 to=96000 in=00:00:01:00 out=00:00:02:00 card=2",
    ]
    for number in [0, 3] { expect ask("SIM DESTROY {number}") == "ERR no_such_card" }
  })
}

test "a card stays destroyed, and is otherwise a failed card" with scenarios {
  with_server(() => {
    run(["ARM 1", "INSERT A NEW 1GB", "ROLL", "SIM WAIT 1s", "STOP", "ERASE 1", "EJECT A"])
    run(["SIM DESTROY 1", "SIM DESTROY 1"])
    expect ask("ERASE 1") == "ERR card_not_inserted"
    run(["INSERT B 1", "SIM FAIL B", "SIM SPEED B 1MB"])
    expect list("CARDS") == ["card=1 slot=B state=destroyed capacity=1000000000 free=1000000000"]
    expect ask("ERASE 1") == "ERR card_failed" and ask("ROLL") == "ERR no_card"
    expect status("remaining") == "0"

    // Its sound had already been erased.
    expect list("TAKE 1")[0].ends_with(" erased=48000 mirrored=0 destroyed=0")
  })
}
