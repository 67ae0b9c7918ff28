// The passing of time, and the timecode clock.
import server/scenarios { checkpoint, wait }
import ../main { ask, list, run, status, with_real_time_server, with_server }

fn sample() -> Int {
  status("sample").to_int() else panic("the sample isn't a number")
}

test "manual time only moves when it's told to" with scenarios {
  with_server(() => {
    wait(10s)
    expect sample() == 0
    run(["SIM WAIT 2s", "SIM WAIT 7"])
    expect sample() == 96_007
  })
}

test "real time passes by itself, and can be skipped too" with scenarios {
  with_real_time_server(() => {
    first = sample()
    since = checkpoint()
    wait(10s)
    run(["SIM WAIT 1m"])
    last = sample()
    elapsed_ms = checkpoint().at - since.at
    expect last - first == (60_000 + elapsed_ms) * 48
  })
}

test "the clock runs on from where it was set" with scenarios {
  with_server(() => {
    run(["SIM WAIT 3s"])
    expect status("timecode") == "00:00:03:00" and status("rate") == "25"
    run(["CLOCK 14:00:59;00 29.97df", "SIM WAIT 1001ms"])
    expect status("timecode") == "14:01:00;02" and status("rate") == "29.97df"
    expect ask("CLOCK 14:00:00:24 24") == "ERR bad_argument"
    expect ask("CLOCK 14:00:00:00 26") == "ERR bad_argument"
  })
}

test "the clock takes every rate, and starts its frame at the very sample" with scenarios {
  with_server(() => {
    for (rate, frame_length) in [
      ("23.976", 2002),
      ("24", 2000),
      ("25", 1920),
      ("29.97", 1602),
      ("30", 1600),
    ] {
      run(["SIM WAIT 7", "CLOCK 10:00:00:00 {rate}", "SIM WAIT {frame_length - 1}"])
      expect status("rate") == rate and status("timecode") == "10:00:00:00"
      run(["SIM WAIT 1"])
      expect status("timecode") == "10:00:00:01"
    }
  })
}

test "drop-frame timecode runs on through midnight and a change of card" with scenarios {
  with_server(() => {
    run(["ARM 1", "INSERT A NEW 288kB", "INSERT B NEW 1GB", "CLOCK 23:59:58:00 29.97df", "ROLL"])
    run(["SIM WAIT 96096"])
    expect ask("MARK") == "OK take=1 mark=1 sample=96096 timecode=00:00:00;00"
    run(["SIM WAIT 2882880", "STOP", "SIM WAIT 1s"])
    expect list("TAKE 1")[1..] == [
      "saved from=0 to=96000 in=23:59:58;00 out=23:59:59;29 card=1",
      "saved from=96000 to=2978976 in=23:59:59;29 out=00:01:00;02 card=2",
      "marked mark=1 sample=96096 timecode=00:00:00;00 note=",
    ]
  })
}
