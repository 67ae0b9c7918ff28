// Lines, and clients that are quiet, stuck or gone.
import server/scenarios { checkpoint, close, send_sigterm, wait, write_bytes }
import ../main { ask, list, run, status, with_real_time_server, with_server }

// Whether the server has closed the connection, once all that it sent has been read.
fn has_hung_up(connection: Str) -> Bool { write_bytes(connection, "", 1s).is_closed() }

test "every client sees the tracks that one of them armed" with scenarios {
  with_server(() => {
    expect status("tracks") == "none"
    expect ask("ARM 2,1", "other") == "OK"
    expect status("tracks") == "1,2"
    expect ask("ARM 9") == "ERR bad_argument"
    expect status("tracks") == "1,2"
  })
}

test "a shutdown doesn't wait for an idle client" with scenarios {
  with_server(() => {
    expect ask("ARM 1") == "OK"
    since = checkpoint()
    send_sigterm()
    expect since.exit_codes() == [0]
    elapsed_ms = checkpoint().at - since.at
    expect elapsed_ms < 1000
  })
}

// ## Lines

test "a line that isn't a command closes the connection" with scenarios {
  with_server(() => {
    reply = write_bytes("stranger", "HELO\nARM 1\n", 1s)
    expect reply.bytes() == "ERR unknown_command\n"
    expect reply.is_closed()
    expect ask("ARM {"1,".repeat(200)}1", "chatty") == "ERR line_too_long"
    expect status("tracks") == "none"
  })
}

test "a line may have 256 bytes and no more, whichever way it ends" with scenarios {
  ending = each("\n", "\r\n")
  with_server(() => {
    run(["ARM 1"])
    refused = write_bytes("chatty", "{"ARM 2".pad_end(257)}{ending}", 1s)
    expect refused.bytes() == "ERR line_too_long\n" and refused.is_closed()
    expect status("tracks") == "1"

    accepted = write_bytes("app", "{"ARM 2".pad_end(256)}{ending}", 1s)
    expect accepted.bytes() == "OK\n" and not accepted.is_closed()
    expect status("tracks") == "2"
  })
}

test "a tab after a command's name counts as a space, and the connection stays open"
    with scenarios {
  with_server(() => {
    run(["INSERT A NEW 1GB"])
    for line in ["ARM\t1,2", "SIM\tWAIT 1s"] { expect ask(line) == "OK" }
    run(["ROLL"])
    expect ask("MARK\tdoor") == "OK take=1 mark=1 sample=48000 timecode=00:00:01:00"
    run(["MARK שלום\u{200F}", "MARK \u{2068}דנה\u{2069} enters"])
    expect list("TAKE 1")[2..] == [
      "marked mark=1 sample=48000 timecode=00:00:01:00 note=door",
      "marked mark=2 sample=48000 timecode=00:00:01:00 note=שלום\u{200F}",
      "marked mark=3 sample=48000 timecode=00:00:01:00 note=\u{2068}דנה\u{2069} enters",
    ]
    expect status("tracks") == "1,2" and not has_hung_up("app")
  })
}

test "blank lines are refused, and the STOP behind them still runs" with scenarios {
  with_server(() => {
    run(["ARM 1", "INSERT A NEW 1GB", "ROLL"])
    reply = write_bytes("app", "\n  \r\nSTOP\n", 1s)
    expect reply.bytes() == "ERR blank_line\nERR blank_line\nOK take=1\n"
    expect not reply.is_closed()
  })
}

test "a blank line doesn't let an unknown command through" with scenarios {
  with_server(() => {
    reply = write_bytes("stranger", "\nHELO\nARM 1\n", 1s)
    expect reply.bytes() == "ERR blank_line\nERR unknown_command\n"
    expect reply.is_closed() and status("tracks") == "none"
  })
}

// ## Quiet and stuck clients

test "an app can be quiet for any length of time, in a take or out of one" with scenarios {
  silence = each(65s, 48h)
  with_server(() => {
    run(["ARM 1", "INSERT A NEW 1GB", "ROLL"])
    wait(silence)
    expect ask("STOP") == "OK take=1"
    wait(silence)
    expect ask("ROLL") == "OK take=2"
  })
}

test "an app can be quiet before its first command, or after a refusal" with scenarios {
  opening = each("", "\n", "ARM 9\r\n")
  with_real_time_server(() => {
    run(["ARM 1", "INSERT A NEW 1GB", "ROLL"])
    _ = write_bytes("quiet", opening, 1s)
    wait(1h)
    expect ask("STOP", "quiet") == "OK take=1"
  })
}

test "a client that stops partway through a line is cut off after a minute" with scenarios {
  sent = each("S", "STATUS\nSTO", " ")
  has_spoken = each(false, true)
  with_server(() => {
    _ = write_bytes("stuck", if has_spoken { "STATUS\n" } else { "" }, 1s)
    wait(1h)
    _ = write_bytes("stuck", sent, 1s)
    wait(55s)
    expect not has_hung_up("stuck")
    wait(5s)
    expect has_hung_up("stuck")
  })
}

test "a client that doesn't read its replies is cut off after a minute" with scenarios {
  (pause, is_cut_off) = each((55s, false), (65s, true))
  with_server(() => {
    run(["ARM 1", "INSERT A NEW 1GB", "ROLL", "MARK {"x".repeat(200)}"])
    _ = write_bytes("deaf", "TAKE 1\n".repeat(500), 0s)
    wait(pause)
    expect has_hung_up("deaf") == is_cut_off
  })
}

test "a STOP that's stuck behind unread replies doesn't run once its client is gone"
    with scenarios {
  hangs_up = each(false, true)
  with_server(() => {
    run(["ARM 1", "INSERT A NEW 1GB", "ROLL"])
    _ = write_bytes("deaf", "STATUS\n".repeat(500) + "STOP\n", 0s)
    wait(30s)
    if hangs_up { close("deaf") }
    wait(2m)
    expect status("state") == "rolling"
  })
}
