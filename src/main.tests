// The helpers for the tests in scenes/, which has a file for each topic. A scene runs the real main
// on a simulated network and clock, so a wait takes no time and a race can be repeated.
import tasks
import server/scenarios { write_bytes }

// The recorder's time only moves by SIM WAIT, so every sample is exact.
pub fn with_server(scenario: fn()) {
  scenarios.run(main, settings: ["--listen", "127.0.0.1:8090", "--manual-time"], scenario)
}

pub fn with_real_time_server(scenario: fn()) {
  scenarios.run(main, settings: ["--listen", "127.0.0.1:8090"], scenario)
}

// Sends a line on the named connection, which stays open, and returns the reply.
pub fn ask(line: Str, connection: Str = "app") -> Text {
  write_bytes(connection, "{line}\n", 1s).bytes().utf8_lossy().trim_suffix("\n")
}

// Runs commands that have to succeed.
pub fn run(lines: [Str]) {
  for line in lines {
    reply = ask(line)
    if not reply.starts_with("OK") { panic("{line} got {reply}") }
  }
}

pub fn insert_two_big_cards() { run(["INSERT A NEW 1GB", "INSERT B NEW 1GB"]) }

// Sends each line from its own client at the same time, and returns the replies in sorted order.
// `simulate` runs this many times, and changes the order of the server's tasks.
pub fn race(lines: [Str]) -> List<Text> {
  simulate(only: [], () => tasks.map_index(lines.size, i => ask(lines[i], "client-{i}"))).sorted()
}

// ## Reading replies

// Returns the lines of a listing.
pub fn list(line: Str) -> List<Text> {
  reply = ask(line)
  lines = reply.lines()
  expect lines[0] == "OK {lines.size - 1}"
  lines[1..].map(each => "{each}")
}

// Returns the value of one field of the reply to STATUS.
pub fn status(name: Str) -> Text {
  reply = ask("STATUS")
  field = reply.words().first_where(word => word.starts_with("{name}="))
    else panic("no {name} in {reply}")
  field.trim_prefix("{name}=")
}

// The lines of a take's pieces, without their timecodes.
pub fn pieces(number: Int) -> List<Text> {
  list("TAKE {number}")[1..]
    .map(line => line.words().filter(word => word.cut('=').0 is not "in" | "out").join(" "))
}

// The totals that end a take's line.
pub fn totals(number: Int) -> Text {
  list("TAKE {number}")[0].words().list().last_items(4).join(" ")
}

// Where each take starts.
pub fn starts() -> List<Text> { list("TAKES").map(line => "{line.words().list()[2]}") }

// ## The examples in README.md

test "the session in README.md goes as it's written" with scenarios {
  with_server(() => {
    run(["INSERT A NEW 17280kB", "INSERT B NEW 32GB", "ARM 1,2", "CLOCK 10:00:00:00 25"])
    run(["SIM WAIT 10s", "ROLL", "SIM WAIT 90s"])
    expect ask("MARK door slams") == "OK take=1 mark=1 sample=4800000 timecode=10:01:40:00"
    expect ask("ERASE 2") == "ERR card_being_written"
    expect ask("STOP") == "OK take=1"
    expect list("TAKE 1") == [
      "take=1 state=done from=240000 to=4800000 in=10:00:05:00 out=10:01:40:00 "
        + "rolled_at=480000 rate=25 tracks=1,2 lost=0 erased=0 mirrored=0 destroyed=0",
      "saved from=240000 to=3120000 in=10:00:05:00 out=10:01:05:00 card=1",
      "saved from=3120000 to=4800000 in=10:01:05:00 out=10:01:40:00 card=2",
      "marked mark=1 sample=4800000 timecode=10:01:40:00 note=door slams",
    ]
    expect ask("STATUS")
      == "OK state=idle take=1 sample=4800000 timecode=10:01:40:00 rate=25 tracks=1,2 "
        + "prerecord=5 writing=none buffered=0 remaining=5331413329 remaining_time=30:51:11 "
        + "mirror=off mirror_remaining=0"
  })
}

test "the mirrored take in README.md goes as it's written" with scenarios {
  with_server(() => {
    run(["INSERT A NEW 32GB", "INSERT B NEW 16GB", "ARM 1,2", "MIRROR on", "ROLL", "SIM WAIT 1m"])
    expect ask("STATUS")
      == "OK state=rolling take=1 sample=2880000 timecode=00:01:00:00 rate=25 tracks=1,2 "
        + "prerecord=5 writing=A,B buffered=0 remaining=5330453329 remaining_time=30:50:51 "
        + "mirror=on mirror_remaining=2663786662"
    run(["SIM DESTROY 1", "SIM WAIT 30s", "STOP"])
    expect list("TAKE 1") == [
      "take=1 state=done from=0 to=4320000 in=00:00:00:00 out=00:01:30:00 "
        + "rolled_at=0 rate=25 tracks=1,2 lost=0 erased=0 mirrored=0 destroyed=0",
      "saved from=0 to=2880000 in=00:00:00:00 out=00:01:00:00 card=2",
      "saved from=2880000 to=4320000 in=00:01:00:00 out=00:01:30:00 card=2",
    ]
  })
}
