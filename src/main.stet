// recorder --listen HOST:PORT [--manual-time]
//
// Stands in for a field recorder. README.md describes the protocol.
import cli
import net
import tasks
import server/listener
import ./card { Card }
import ./recorder { Recorder }
import ./reel { Reel }
import ./slots { Slots }
import ./state { Shared }
import ./takes { Take }
import ./talk
import ./timeline { Timeline }

// Nothing can erase a card without going through the recorder's check.
claim never uses Card.erase except [Recorder.erase]

// Nor can anything change mirroring in the middle of a take.
claim never uses Slots.set_mirroring except [Recorder.set_mirroring]

// A card only counts as copied when it leaves the recorder.
claim never uses Card.count_as_copied except [Slots.eject]

// Sound is only saved or lost as time passes, which is where the claims about that are.
claim never uses Take.write_to except [Recorder.advance_to]
claim never uses Take.lose except [Recorder.advance_to]

// Nor is there a way around the claims on what a card remembers, on which cards are written,
// or on when sound is given up and how much.
claim never uses Take.write_to except [Slots.write_to]
claim never uses Take.write_to except [Recorder.write_to_cards]
claim never uses Take.lose except [Reel.lose]
claim never uses Take.lose except [Recorder.write_buffer]

data Options is cli.Cli {
  listen: net.Address,  // where clients connect
  manual_time: Bool,    // hold time still, except for SIM WAIT
}

// The exit code is 2 for a bad option, and 1 for any other failure.
fn main() {
  Options { listen: address, manual_time } = cli.read<Options>("recorder")
  timeline = if manual_time { Timeline.manual() } else { Timeline.real(Clock.monotonic()) }
  with Shared = state.new(timeline) {
    has_listened = listener.serve(
      address.host,
      address.port,
      talk.options,
      port => Console.line("listening on {address.line_with_port(port)}"),
      connection => talk.handle_connection(edit connection),
      talk.send_goodbye,
      background: state.keep_up,
    )
    if not has_listened { tasks.quit(1) }
  }
}
