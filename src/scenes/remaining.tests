// The remaining time, with mirroring off.
import server/scenarios
import ../main { ask, list, pieces, run, starts, status, with_server }

test "the remaining time follows the armed tracks and the cards that work" with scenarios {
  with_server(() => {
    run(["INSERT A NEW 16GB", "INSERT B NEW 16GB"])
    expect status("remaining_time") == "00:00:00"
    run(["ARM 1,2"])
    expect status("remaining_time") == "30:51:46"
    run(["ARM 1,2,3,4,5,6,7,8"])
    expect status("remaining_time") == "07:42:52"
    run(["SIM FAIL B"])
    expect status("remaining_time") == "03:51:23"
    run(["EJECT A"])
    expect status("remaining") == "0"
  })
}

test "the remaining time holds back all of a long prerecord" with scenarios {
  with_server(() => {
    run(["ARM 1", "INSERT A NEW 14400kB", "PRERECORD 30", "SIM WAIT 60s"])
    expect status("remaining") == "3359992"
    run(["ROLL"])
    expect status("remaining") == "3359992"
    run(["SIM WAIT 3359992", "STOP", "SIM WAIT 1s"])
    expect list("TAKE 1")[0].starts_with("take=1 state=done ")
    expect pieces(1) == ["saved from=1440000 to=6239992 card=1"]
  })
}

test "a prerecord that's set during a take is only held back once that take stops" with scenarios {
  with_server(() => {
    run(["ARM 1", "INSERT A NEW 14400kB", "SIM WAIT 60s", "ROLL", "SIM WAIT 10s"])
    expect status("remaining") == "4079992"
    expect ask("PRERECORD 30") == "OK" and status("remaining") == "4079992"
    run(["STOP"])
    expect status("remaining") == "2639992"
    run(["SIM WAIT 60s", "ROLL"])
    expect starts() == ["from=2640000", "from=4800000"]
  })
}
