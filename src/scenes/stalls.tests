// What stalled and slow cards cost, with mirroring off.
import server/scenarios
import ../main { ask, insert_two_big_cards, list, pieces, run, status, totals, with_server }

// Take 1 has left this much sound waiting for a stalled card. After the pause, take 2 has just
// rolled with 30 seconds more.
fn with_stretched_buffer(waiting: Duration, pause: Duration, scenario: fn()) {
  with_server(() => {
    run(["ARM 1", "INSERT A NEW 1GB", "PRERECORD 30", "SIM SPEED A 0", "ROLL"])
    run(["SIM WAIT {waiting}", "STOP", "SIM WAIT {pause}", "ROLL"])
    scenario()
  })
}

test "the buffer carries a take through a stalled card" with scenarios {
  with_server(() => {
    expect ask("SIM SPEED A 0") == "ERR slot_empty"
    run(["ARM 1,2", "INSERT A NEW 1GB", "ROLL", "SIM SPEED A 0", "SIM WAIT 30s"])
    expect status("buffered") == "1440000"
    run(["SIM SPEED A 576kB", "SIM WAIT 30s"])
    expect list("TAKE 1")[1..] == ["saved from=0 to=2880000 in=00:00:00:00 out=00:01:00:00 card=1"]
  })
}

test "a take lists what it lost to a card that stalled for too long" with scenarios {
  with_server(() => {
    run(["ARM 1", "INSERT A NEW 1GB", "SIM SPEED A 0", "ROLL", "SIM WAIT 31s"])
    run(["SIM SPEED A 20MB", "SIM WAIT 1s"])
    lines = list("TAKE 1")
    expect lines[0].ends_with(" lost=48000 erased=0 mirrored=0 destroyed=0")
    expect lines[1..] == [
      "lost from=0 to=48000 in=00:00:00:00 out=00:00:01:00 reason=slow_card",
      "saved from=48000 to=1536000 in=00:00:01:00 out=00:00:32:00 card=1",
    ]
  })
}

test "a slow card costs a take that has stopped only what didn't fit" with scenarios {
  with_server(() => {
    run(["ARM 1", "INSERT A NEW 1GB", "SIM SPEED A 0", "ROLL", "SIM WAIT 30s", "SIM WAIT 1000"])
    run(["STOP", "SIM SPEED A 3kB", "SIM WAIT 3800"])
    expect list("TAKE 1")[1..] == [
      "saved from=0 to=100 in=00:00:00:00 out=00:00:00:00 card=1",
      "lost from=100 to=1000 in=00:00:00:00 out=00:00:00:00 reason=slow_card",
      "buffered from=1000 to=1441000 in=00:00:00:00 out=00:00:30:00",
    ]
  })
}

test "a slow card that's writing costs a rolling take 5 more seconds" with scenarios {
  with_server(() => {
    run(["ARM 1", "INSERT A NEW 1GB", "SIM SPEED A 72kB", "ROLL", "SIM WAIT 60100ms"])
    expect list("TAKE 1")[1..] == [
      "saved from=0 to=1442400 in=00:00:00:00 out=00:00:30:01 card=1",
      "lost from=1442400 to=1684800 in=00:00:30:01 out=00:00:35:02 reason=slow_card",
      "buffered from=1684800 to=2884800 in=00:00:35:02 out=00:01:00:02",
    ]
  })
}

test "a prerecord of 30 seconds leaves no room for a stall" with scenarios {
  with_server(() => {
    run(["ARM 1", "INSERT A NEW 1GB", "PRERECORD 30", "SIM SPEED A 0", "SIM WAIT 60s", "ROLL"])
    run(["SIM WAIT 2s", "SIM SPEED A 20MB", "SIM WAIT 1s"])
    expect pieces(1)
      == ["lost from=1440000 to=1536000 reason=slow_card", "saved from=1536000 to=3024000 card=1"]
  })
}

test "a long prerecord goes straight to the other card if the first has stalled" with scenarios {
  with_server(() => {
    run(["ARM 1"])
    insert_two_big_cards()
    run(["PRERECORD 30", "SIM SPEED A 0", "SIM WAIT 60s", "ROLL", "SIM WAIT 1s"])
    expect totals(1).starts_with("lost=0 ")
    expect pieces(1) == ["saved from=1440000 to=2928000 card=2"]
  })
}

// ## In a stretched buffer

test "a prerecord can stretch the buffer to 60 seconds" with scenarios {
  with_stretched_buffer(30s, 30s, () => {
    run(["SIM SPEED A 144kB"])
    expect status("buffered") == "2880000"
    run(["SIM WAIT 40s"])
    expect status("buffered") == "2880000"
    for number in [1, 2] { expect totals(number).starts_with("lost=0 ") }
    expect list("TAKE 1")[0].starts_with("take=1 state=done ")
  })
}

test "a missed write costs 100 ms, however far the buffer has stretched" with scenarios {
  with_stretched_buffer(30s, 30s, () => {
    run(["SIM SPEED A 144kB", "SIM WAIT 10m"])
    run(["SIM SPEED A 0", "SIM WAIT 100ms"])
    expect pieces(2) == [
      "saved from=1440000 to=28800000 card=1",
      "lost from=28800000 to=28804800 reason=slow_card",
      "buffered from=28804800 to=31684800",
    ]
    expect status("buffered") == "2880000"
  })
}

test "a stall pushes out an earlier take only as fast as time passes" with scenarios {
  with_stretched_buffer(20s, 60s, () => {
    run(["SIM WAIT 100ms"])
    expect list("TAKE 1")[0].starts_with("take=1 state=draining ")
    expect pieces(1) == ["lost from=0 to=4800 reason=slow_card", "buffered from=4800 to=960000"]

    run(["SIM WAIT 1900ms", "SIM SPEED A 20MB", "SIM WAIT 1s"])
    expect pieces(1)
      == ["lost from=0 to=96000 reason=slow_card", "saved from=96000 to=960000 card=1"]
    expect pieces(2) == ["saved from=2400000 to=3984000 card=1"]
    expect totals(2).starts_with("lost=0 ")
  })
}

test "with no card, a stretched buffer shrinks to 30 seconds after STOP" with scenarios {
  with_stretched_buffer(20s, 60s, () => {
    run(["STOP", "EJECT A", "SIM WAIT 5s"])
    expect pieces(1) == ["lost from=0 to=240000 reason=no_card", "buffered from=240000 to=960000"]
    expect status("buffered") == "2160000"

    run(["SIM WAIT 60s"])
    expect status("buffered") == "1440000"
    expect totals(1).starts_with("lost=960000 ") and totals(2).starts_with("lost=0 ")
  })
}

test "a slow write costs a stretched buffer what it fell short by, and 5 seconds" with scenarios {
  with_stretched_buffer(20s, 60s, () => {
    run(["SIM SPEED A 72kB", "SIM WAIT 100ms"])
    expect pieces(1) == [
      "saved from=0 to=2400 card=1",
      "lost from=2400 to=244800 reason=slow_card",
      "buffered from=244800 to=960000",
    ]
  })
}

test "every slow write costs a stretched buffer 5 more seconds" with scenarios {
  with_stretched_buffer(20s, 60s, () => {
    run(["SIM SPEED A 72kB", "SIM WAIT 500ms"])
    expect list("TAKE 1")[0].starts_with("take=1 state=done ")
    expect totals(1).starts_with("lost=950400 ")
    expect pieces(1) == [
      "saved from=0 to=2400 card=1",
      "lost from=2400 to=244800 reason=slow_card",
      "saved from=244800 to=247200 card=1",
      "lost from=247200 to=489600 reason=slow_card",
      "saved from=489600 to=492000 card=1",
      "lost from=492000 to=734400 reason=slow_card",
      "saved from=734400 to=736800 card=1",
      "lost from=736800 to=960000 reason=slow_card",
    ]
    expect pieces(2) == [
      "lost from=2400000 to=2419200 reason=slow_card",
      "saved from=2419200 to=2421600 card=1",
      "lost from=2421600 to=2664000 reason=slow_card",
      "buffered from=2664000 to=3864000",
    ]
  })
}
