// All that changes with mirroring on.
import server/scenarios
import ../main { ask, insert_two_big_cards, list, pieces, race, run, status, totals, with_server }

fn with_mirroring(scenario: fn()) {
  with_server(() => {
    run(["ARM 1", "MIRROR on"])
    scenario()
  })
}

// Both mirrored cards have stalled for 25 seconds, and card 1 has just recovered.
fn after_a_long_stall(scenario: fn()) {
  with_mirroring(() => {
    insert_two_big_cards()
    run(["SIM SPEED A 0", "SIM SPEED B 0", "ROLL", "SIM WAIT 25s", "SIM SPEED A 20MB"])
    scenario()
  })
}

// ## Turning it on and off

test "turning mirroring off starts writing again in slot A" with scenarios {
  with_mirroring(() => {
    for line in ["MIRROR", "MIRROR yes"] { expect ask(line) == "ERR bad_argument" }
    run(["INSERT B NEW 1GB", "ROLL", "SIM WAIT 1s", "STOP", "INSERT A NEW 1GB", "MIRROR off"])
    run(["ROLL", "SIM WAIT 1s"])
    expect ask("STATUS").ends_with(
      " writing=A buffered=0 remaining=666570651 remaining_time=03:51:26 "
        + "mirror=off mirror_remaining=0"
    )
    run(["SIM DESTROY 2", "SIM WAIT 1s"])
    expect totals(2) == "lost=0 erased=0 mirrored=0 destroyed=48000"
    expect pieces(2)
      == ["destroyed from=48000 to=96000 card=2", "saved from=96000 to=144000 card=1"]
  })
}

test "MIRROR off doesn't move the writing if it was off already" with scenarios {
  with_server(() => {
    run(["ARM 1", "INSERT B NEW 1GB", "ROLL", "SIM WAIT 1s", "STOP", "INSERT A NEW 1GB"])
    run(["MIRROR off", "ROLL"])
    expect status("writing") == "B"
  })
}

test "a MIRROR that races with the button applies to all of the take or none" with scenarios {
  with_mirroring(() => {
    insert_two_big_cards()
    replies = race(["MIRROR off", "ROLL"])
    run(["SIM WAIT 1s"])
    is_off = replies == ["OK", "OK take=1"]
    expect is_off or replies == ["ERR rolling", "OK take=1"]
    expect pieces(1) == ["saved from=0 to=48000 card={if is_off { "1" } else { "1,2" }}"]
  })
}

// ## Copies

test "a mirrored take survives losing one card, but not both" with scenarios {
  with_mirroring(() => {
    insert_two_big_cards()
    run(["SIM WAIT 10s", "ROLL", "SIM WAIT 10s"])
    expect ask("STATUS").ends_with(
      " writing=A,B buffered=0 remaining=332613325 remaining_time=01:55:29 "
        + "mirror=on mirror_remaining=332613325"
    )
    for line in ["ERASE 1", "ERASE 2"] { expect ask(line) == "ERR card_being_written" }
    for line in ["MIRROR off", "MIRROR on"] { expect ask(line) == "ERR rolling" }

    run(["STOP"])
    span = "from=240000 to=960000 in=00:00:05:00 out=00:00:20:00"
    expect totals(1) == "lost=0 erased=0 mirrored=720000 destroyed=0"
    expect list("TAKE 1")[1..] == ["saved {span} card=1,2"]

    run(["EJECT A", "SIM DESTROY 1"])
    expect totals(1) == "lost=0 erased=0 mirrored=0 destroyed=0"
    expect list("TAKE 1")[1..] == ["saved {span} card=2"]
    expect list("CARDS")[0] == "card=1 slot=none state=destroyed capacity=1000000000 free=997840000"

    run(["SIM DESTROY 2"])
    expect totals(1) == "lost=0 erased=0 mirrored=0 destroyed=720000"
    expect list("TAKE 1")[1..] == ["destroyed {span} card=1,2"]
    expect ask("ERASE 2") == "ERR card_failed" and ask("SIM DESTROY 3") == "ERR no_such_card"
  })
}

test "cards join and leave a take, and each piece goes by its own copies" with scenarios {
  with_mirroring(() => {
    run(["INSERT B NEW 1GB", "ROLL", "SIM WAIT 1s", "INSERT A NEW 1GB", "SIM WAIT 1s"])
    run(["SIM FAIL B", "SIM WAIT 1s", "STOP"])
    expect totals(1) == "lost=0 erased=0 mirrored=48000 destroyed=0"
    expect pieces(1) == [
      "saved from=0 to=48000 card=1",
      "saved from=48000 to=96000 card=1,2",
      "saved from=96000 to=144000 card=2",
    ]

    run(["ERASE 2", "SIM DESTROY 2", "SIM DESTROY 1"])
    expect totals(1) == "lost=0 erased=48000 mirrored=0 destroyed=96000"
    expect pieces(1) == [
      "destroyed from=0 to=48000 card=1",
      "destroyed from=48000 to=96000 card=1,2",
      "erased from=96000 to=144000 card=2",
    ]
  })
}

test "cards that change slots between two writes stay in one piece" with scenarios {
  with_mirroring(() => {
    insert_two_big_cards()
    run(["ROLL", "SIM WAIT 1s", "EJECT A", "EJECT B", "INSERT A 2", "INSERT B 1", "SIM WAIT 1s"])
    expect pieces(1) == ["saved from=0 to=96000 card=1,2"]
  })
}

test "copying one card of a mirrored take doesn't let the other be erased" with scenarios {
  (slot, copied, other) = each(("A", 1, 2), ("B", 2, 1))
  with_mirroring(() => {
    run(["INSERT A NEW 144kB", "INSERT B NEW 144kB", "ROLL", "SIM WAIT 2s"])
    run(["EJECT {slot}", "INSERT {slot} {copied}", "ERASE {copied}"])
    expect ask("ERASE {other}") == "ERR take_not_done"
    expect pieces(1)[0] == "saved from=0 to=48000 card={other}"
  })
}

// ## Room

test "the mirrored time allows for the buffer, and needs two cards that work" with scenarios {
  fault = each("EJECT B", "SIM FAIL B", "SIM DESTROY 2")
  with_mirroring(() => {
    run(["INSERT A NEW 1440023", "INSERT B NEW 2880023", "SIM SPEED A 0", "ROLL", "SIM WAIT 4s"])
    expect status("remaining") == "768000" and status("mirror_remaining") == "288000"
    run([fault])
    expect status("remaining") == "288000" and status("mirror_remaining") == "0"
  })
}

test "a long prerecord is mirrored, and is held back from the time on both cards" with scenarios {
  with_mirroring(() => {
    run(["INSERT A NEW 1GB", "INSERT B NEW 14400kB", "PRERECORD 15", "SIM WAIT 60s"])
    expect status("remaining") == "332613325" and status("mirror_remaining") == "4079992"
    run(["ROLL", "SIM WAIT 10s", "STOP"])
    expect totals(1) == "lost=0 erased=0 mirrored=1200000 destroyed=0"
    expect pieces(1) == ["saved from=2160000 to=3360000 card=1,2"]
  })
}

test "running past the mirrored time costs only the second copy of what's past it" with scenarios {
  with_mirroring(() => {
    run(["INSERT A NEW 1GB", "INSERT B NEW 14400kB", "PRERECORD 30", "SIM SPEED B 144kB"])
    run(["SIM WAIT 60s"])
    expect status("mirror_remaining") == "3359992"
    run(["ROLL", "SIM WAIT 71s", "STOP", "SIM WAIT 1m"])
    expect pieces(1)
      == ["saved from=1440000 to=6240000 card=1,2", "saved from=6240000 to=6288000 card=1"]
    expect list("CARDS")[1] == "card=2 slot=B state=full capacity=14400000 free=0"
  })
}

test "a mirror that fills can be copied and erased, and then joins again" with scenarios {
  with_mirroring(() => {
    run(["INSERT A NEW 1440kB", "INSERT B NEW 2880kB"])
    expect status("remaining") == "719992" and status("mirror_remaining") == "239992"
    run(["ROLL", "SIM WAIT 12s"])
    expect status("writing") == "B"
    expect status("remaining") == "383992" and status("mirror_remaining") == "0"
    expect ask("ERASE 1") == "ERR take_not_done"
    run(["EJECT A", "INSERT A 1", "ERASE 1", "SIM WAIT 3s", "STOP"])
    expect totals(1) == "lost=0 erased=0 mirrored=144000 destroyed=0"
    expect pieces(1) == [
      "saved from=0 to=480000 card=2",
      "saved from=480000 to=576000 card=2",
      "saved from=576000 to=720000 card=1,2",
    ]
  })
}

test "when a card fills partway through a write, the other has the speed that's left"
    with scenarios {
  (small, large) = each(("A", "B"), ("B", "A"))
  with_mirroring(() => {
    run(["INSERT {small} NEW 7200", "INSERT {large} NEW 1GB", "SIM SPEED {large} 144kB"])
    run(["SIM WAIT 5s", "ROLL", "SIM WAIT 4800"])
    expect pieces(1) == [
      "saved from=0 to=2400 card=1,2",
      "saved from=2400 to=4800 card=2",
      "buffered from=4800 to=244800",
    ]
  })
}

// ## Speed

test "a mirror's short stall costs no copy" with scenarios {
  with_mirroring(() => {
    insert_two_big_cards()
    run(["SIM SPEED B 0", "ROLL", "SIM WAIT 15s", "STOP"])
    expect status("buffered") == "720000" and status("writing") == "A,B"
    for line in ["MIRROR off", "MIRROR on"] { expect ask(line) == "ERR draining" }
    run(["SIM SPEED B 20MB", "SIM WAIT 1s"])
    expect list("TAKE 1")[0].starts_with("take=1 state=done ") and status("writing") == "none"
    expect pieces(1) == ["saved from=0 to=720000 card=1,2"]
  })
}

test "two stalled cards lose what doesn't fit, and then both get the rest" with scenarios {
  with_mirroring(() => {
    insert_two_big_cards()
    run(["SIM SPEED A 0", "SIM SPEED B 0", "ROLL", "SIM WAIT 31s"])
    run(["SIM SPEED A 20MB", "SIM SPEED B 20MB", "SIM WAIT 1s"])
    expect pieces(1)
      == ["lost from=0 to=48000 reason=slow_card", "saved from=48000 to=1536000 card=1,2"]
  })
}

test "a slow card sits out until the faster one has emptied the buffer" with scenarios {
  (fast, slow) = each(("A", "B"), ("B", "A"))
  with_mirroring(() => {
    run(["INSERT {fast} NEW 1GB", "INSERT {slow} NEW 1GB"])
    run(["SIM SPEED {fast} 288kB", "SIM SPEED {slow} 72kB", "ROLL", "SIM WAIT 50s"])
    expect status("writing") == "A,B" and ask("ERASE 2") == "ERR card_being_written"
    run(["SIM WAIT 20s"])
    expect totals(1) == "lost=0 erased=0 mirrored=1200000 destroyed=0"
    expect pieces(1) == [
      "saved from=0 to=957600 card=1,2",
      "saved from=957600 to=2875200 card=1",
      "saved from=2875200 to=3117600 card=1,2",
      "buffered from=3117600 to=3360000",
    ]
  })
}

test "a mirror that's fast enough again gets all the sound that waited" with scenarios {
  after_a_long_stall(() => {
    run(["SIM SPEED B 288kB", "SIM WAIT 30s"])
    expect pieces(1) == ["saved from=0 to=2640000 card=1,2"]
  })
}

test "a mirror that's a byte a second too slow sits out until the buffer is empty" with scenarios {
  after_a_long_stall(() => {
    run(["SIM SPEED B 143999", "SIM WAIT 1s"])
    expect pieces(1) == [
      "saved from=0 to=1209600 card=1",
      "saved from=1209600 to=1247992 card=1,2",
      "buffered from=1247992 to=1248000",
    ]
  })
}

test "inserting a faster mirror leaves no hole in the card that was keeping up" with scenarios {
  with_mirroring(() => {
    run(["INSERT A NEW 1GB", "SIM SPEED A 144kB", "PRERECORD 30", "SIM WAIT 1m", "ROLL"])
    run(["SIM WAIT 1s", "INSERT B NEW 1GB", "SIM WAIT 1m"])
    expect pieces(1) == [
      "saved from=1440000 to=1488000 card=1",
      "saved from=1488000 to=4368000 card=1,2",
      "buffered from=4368000 to=5808000",
    ]
  })
}

test "a mirror that's too slow for a wider take rejoins as soon as that take is done"
    with scenarios {
  with_mirroring(() => {
    insert_two_big_cards()
    run(["ARM 1,2", "SIM SPEED A 0", "SIM SPEED B 0", "ROLL", "SIM WAIT 21s", "STOP"])
    run(["ARM 1", "ROLL", "SIM SPEED A 576kB", "SIM SPEED B 144kB", "SIM WAIT 20s"])
    expect pieces(1) == ["saved from=0 to=1008000 card=1"]
    expect pieces(2)
      == ["saved from=1008000 to=1464000 card=1,2", "buffered from=1464000 to=1968000"]
  })
}

test "a wide take that's done, with no sound in it, doesn't make a mirror too slow" with scenarios {
  with_mirroring(() => {
    insert_two_big_cards()
    run(["SIM SPEED B 144kB", "PRERECORD 30", "SIM WAIT 1m", "ROLL", "STOP"])
    run(["ARM 1,2", "ROLL", "STOP"])
    expect list("TAKE 2")[0].starts_with("take=2 state=done ")
    run(["SIM WAIT 1m"])
    expect pieces(1) == ["saved from=1440000 to=2880000 card=1,2"]
  })
}
