// Parses a line into a command. README.md lists the commands.
import ./refusal { Refusal }
import ./tracks { Tracks }

pub type Command = status | arm(Tracks)

pub fn parse(line: [u8]) -> Command {
  text = line.utf8() else fail Refusal.unknown_command
  (verb, rest) = text.trim().cut(' ')
  command = parse_arguments(verb, rest else "") else fail Refusal.bad_argument
  command
}

// Returns none if the verb is known but its arguments are wrong.
fn parse_arguments(verb: Str, rest: Str) -> Command? {
  words = rest.words().list()
  match verb {
    "STATUS" => if words.is_empty() { :status } else { none }
    "ARM" => :arm(try tracks.parse(try only(words)))
    else => fail Refusal.unknown_command
  }
}

fn only(words: [Str]) -> Str? {
  if words is [word] { word } else { none }
}

expect parse("  STATUS ") == :status
expect parse(each("STATUS now", "ARM", "ARM 1 2", "ARM 9")) fails :bad_argument
expect parse(each("", "status", "EAT pears")) fails :unknown_command

test "any line is parsed or refused" (line: List<u8>) {
  _ = parse(line) catch _ {}
}
