// Parses a line into a command. README.md lists the commands.
import time
import ./refusal { Refusal }
import ./samples
import ./timecode { Timecode }
import ./timeline { Skip }
import ./tracks { Tracks }

pub type Command = status | arm(Tracks) | set_clock(Timecode) | wait(Skip)

pub fn parse(line: [u8]) -> Command {
  text = line.utf8() else fail Refusal.unknown_command
  (verb, rest) = text.trim().cut(' ')
  command = parse_arguments(verb, rest else "") else fail Refusal.bad_argument
  command
}

// Returns none if the verb is known but its arguments are wrong.
fn parse_arguments(verb: Str, rest: Str) -> Command? {
  words = rest.words().list()
  match verb {
    "STATUS" => if words.is_empty() { :status } else { none }
    "ARM" => :arm(try tracks.parse(try only(words)))
    "CLOCK" => {
      [time, rate] = words else return none
      :set_clock(try timecode.parse(time, try timecode.parse_rate(rate)))
    }
    "SIM" => parse_simulation(words)
    else => fail Refusal.unknown_command
  }
}

// These commands play the part of the world around the recorder.
fn parse_simulation(words: [Str]) -> Command? {
  match words {
    ["WAIT", length] => :wait(try parse_skip(length))
    else => none
  }
}

// Reads a number of samples, or a duration such as "250ms" or "1h30m".
fn parse_skip(word: Str) -> Skip? {
  if word.parse_digits(10) is some(count) { return Skip.of(count) }
  Skip.of(samples.in_duration(try time.parse_duration(word)))
}

fn only(words: [Str]) -> Str? {
  if words is [word] { word } else { none }
}

expect parse("  STATUS ") == :status
expect parse(each("STATUS now", "ARM", "ARM 1 2", "ARM 9")) fails :bad_argument
expect parse(each("SIM WAIT 72000", "SIM WAIT 1.5s", "SIM WAIT 1s500ms")) == :wait(72_000)
expect parse("SIM WAIT {each("-1s", "24h1s", "soon", "9".repeat(30))}") fails :bad_argument
expect parse(each("", "status", "EAT pears")) fails :unknown_command

test "any line is parsed or refused" (line: List<u8>) {
  _ = parse(line) catch _ {}
}
