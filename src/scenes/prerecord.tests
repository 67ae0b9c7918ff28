// How much of the time before ROLL a take includes.
import server/scenarios
import ../main { ask, list, run, starts, status, with_server }

test "the prerecord has the timecodes that lead up to the button" with scenarios {
  with_server(() => {
    expect status("prerecord") == "5"
    expect ask("PRERECORD 31") == "ERR bad_argument"
    run(["ARM 1", "INSERT A NEW 1GB", "SIM WAIT 1m", "PRERECORD 10", "CLOCK 00:00:02:00 25"])
    expect status("prerecord") == "10"
    run(["ROLL", "STOP", "SIM WAIT 100ms"])
    expect list("TAKE 1")[1..]
      == ["saved from=2400000 to=2880000 in=23:59:52:00 out=00:00:02:00 card=1"]
  })
}

test "the prerecord can be set to 30 seconds, and no more" with scenarios {
  with_server(() => {
    run(["ARM 1"])
    expect status("prerecord") == "5"
    for line in ["PRERECORD 11", "PRERECORD 30"] { expect ask(line) == "OK" }
    expect ask("PRERECORD 31") == "ERR bad_argument" and status("prerecord") == "30"
  })
}

test "a longer prerecord applies in full as soon as it's set" with scenarios {
  with_server(() => {
    run(["ARM 1", "INSERT A NEW 1GB", "SIM WAIT 60s", "PRERECORD 30", "ROLL"])
    expect status("buffered") == "1440000"
    run(["SIM WAIT 10s", "STOP"])
    lines = list("TAKE 1")
    expect lines[0].contains(" rolled_at=2880000 ")
    expect lines[1..] == ["saved from=1440000 to=3360000 in=00:00:30:00 out=00:01:10:00 card=1"]
  })
}

test "a long prerecord stops at the last take, or where a track was armed" with scenarios {
  with_server(() => {
    run([
      "ARM 1", "INSERT A NEW 1GB", "PRERECORD 30", "SIM WAIT 12s", "ROLL", "SIM WAIT 8s", "STOP",
    ])
    run(["SIM WAIT 18s", "ROLL", "SIM WAIT 2s", "STOP"])
    run(["SIM WAIT 40s", "ARM 1,2", "SIM WAIT 15s", "ROLL"])
    expect starts() == ["from=0", "from=960000", "from=3840000"]
  })
}
