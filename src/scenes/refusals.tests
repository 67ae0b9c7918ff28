// A command that's refused changes nothing.
import server/scenarios
import ../main { ask, list, run, with_server }

// Whether most of these are refused depends on what came before.
table Request         | line: Str {
  blank               | " "
  arm_stereo          | "ARM 1,2"
  arm_none            | "ARM none"
  arm_badly           | "ARM 3,9"
  set_prerecord       | "PRERECORD 10"
  set_long_prerecord  | "PRERECORD 30"
  set_prerecord_badly | "PRERECORD 31"
  set_clock           | "CLOCK 10:00:00:00 24"
  mirror_on           | "MIRROR on"
  mirror_off          | "MIRROR off"
  roll                | "ROLL"
  mark                | "MARK door"
  stop                | "STOP"
  show_take           | "TAKE 2"
  insert_a            | "INSERT A NEW 1MB"
  insert_b            | "INSERT B NEW 1GB"
  reinsert_a          | "INSERT A 2"
  reinsert_b          | "INSERT B 3"
  eject_a             | "EJECT A"
  eject_b             | "EJECT B"
  erase_first         | "ERASE 1"
  erase_second        | "ERASE 2"
  erase_third         | "ERASE 3"
  fail_a              | "SIM FAIL A"
  fail_b              | "SIM FAIL B"
  destroy_first       | "SIM DESTROY 1"
  destroy_third       | "SIM DESTROY 3"
  stall_a             | "SIM SPEED A 0"
  wait_briefly        | "SIM WAIT 250ms"
  wait_long           | "SIM WAIT 40s"
}

type Requests = List<Request> where it.size <= 24

// All that a client can find out about the recorder.
fn everything_shown() -> List<Text> {
  takes = list("TAKES")
  var lines = list("CARDS") + takes
  for number in 1..=takes.size { lines += list("TAKE {number}") }
  lines + [ask("STATUS")]
}

test "nothing has changed after any ERR in a shoot" (requests: Requests) with scenarios {
  with_server(() => {
    // Card 1 holds a finished take and is out of its slot, and card 2 is being written.
    run(["ARM 1", "INSERT A NEW 1MB", "ROLL", "SIM WAIT 1s", "STOP", "EJECT A"])
    run(["INSERT A NEW 2MB", "ROLL", "SIM WAIT 1050ms"])

    var earlier = everything_shown()
    for request in requests {
      reply = ask(request.line)
      later = everything_shown()
      expect reply.starts_with("OK") or reply.starts_with("ERR ")
      if reply.starts_with("ERR ") { expect later == earlier }
      earlier = later
    }
  })
}
