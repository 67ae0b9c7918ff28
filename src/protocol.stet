// Parses a line into a command. README.md lists the commands.
import time
import ./card { Bytes }
import ./recorder { PrerecordSeconds }
import ./refusal { Refusal }
import ./samples
import ./slots { Slot }
import ./takes { Note }
import ./timecode { Timecode }
import ./timeline { Skip }
import ./tracks { Tracks }

pub type Command =
  | status
  | arm(Tracks)
  | set_prerecord(PrerecordSeconds)
  | set_clock(Timecode)
  | set_mirroring(Bool)
  | roll
  | mark(Note)
  | stop
  | list_takes(after: Size)
  | show_take(number: Int)
  | insert_new(Slot, capacity: Bytes)
  | reinsert(Slot, card: Int)
  | eject(Slot)
  | erase(card: Int)
  | list_cards
  | wait(Skip)
  | break_card(Slot)
  | destroy(card: Int)
  | set_speed(Slot, bytes_per_second: Bytes)

// Whether its reply is all that it's for.
pub fn Command.is_query(self) -> Bool {
  self is :status | :list_takes(_) | :show_take(_) | :list_cards
}

const space_or_tab = ascii_set(" \t")

pub fn parse(line: [u8]) -> Command {
  text = line.utf8_lossy()
  if text.is_blank() { fail Refusal.blank_line }
  trimmed = text.trim()
  verb_end = trimmed.bytes.find_in(space_or_tab) else trimmed.size
  command = parse_arguments(trimmed[..verb_end], trimmed[verb_end..]) else fail Refusal.bad_argument

  // The verb was known, so any bytes that aren't UTF-8 are in an argument.
  if line.utf8() is none { fail Refusal.bad_argument }
  command
}

// Returns none if the verb is known but its arguments are wrong.
fn parse_arguments(verb: Str, rest: Str) -> Command? {
  words = rest.words().list()
  match verb {
    "STATUS" => without_arguments(:status, words)
    "ARM" => :arm(try tracks.parse(try only(words)))
    "PRERECORD" => :set_prerecord(try PrerecordSeconds.of(try only(words)?.parse_digits(10)))
    "CLOCK" => {
      [time, rate] = words else return none
      :set_clock(try timecode.parse(time, try timecode.parse_rate(rate)))
    }
    "MIRROR" => match words {
      ["on"] => :set_mirroring(true)
      ["off"] => :set_mirroring(false)
      else => none
    }
    "ROLL" => without_arguments(:roll, words)
    "MARK" => :mark(try Note.of(rest.trim()))
    "STOP" => without_arguments(:stop, words)
    "TAKES" => match words {
      [] => :list_takes(0)
      [after] => :list_takes(try Size.of(try after.parse_digits(10)))
      else => none
    }
    "TAKE" => :show_take(try only(words)?.parse_digits(10))
    "INSERT" => match words {
      [slot, "NEW", capacity] => :insert_new(try parse_slot(slot), try parse_bytes(capacity))
      [slot, card] => :reinsert(try parse_slot(slot), try card.parse_digits(10))
      else => none
    }
    "EJECT" => :eject(try parse_slot(try only(words)))
    "ERASE" => :erase(try only(words)?.parse_digits(10))
    "CARDS" => without_arguments(:list_cards, words)
    "SIM" => parse_simulation(words)
    else => fail Refusal.unknown_command
  }
}

// These commands play the part of the world around the recorder.
fn parse_simulation(words: [Str]) -> Command? {
  match words {
    ["WAIT", length] => :wait(try parse_skip(length))
    ["SPEED", slot, speed] => :set_speed(try parse_slot(slot), try parse_bytes(speed))
    ["FAIL", slot] => :break_card(try parse_slot(slot))
    ["DESTROY", card] => :destroy(try card.parse_digits(10))
    else => none
  }
}

// Reads a number of samples, or a duration such as "250ms" or "1h30m".
fn parse_skip(word: Str) -> Skip? {
  if word.parse_digits(10) is some(count) { return Skip.of(count) }
  Skip.of(samples.in_duration(try time.parse_duration(word)))
}

fn parse_slot(word: Str) -> Slot? { Slot.all.first_where(slot => slot.label == word) }

// These are powers of ten, as on a card's label.
table Unit | suffix: Str | bytes: Int {
  kilobyte | "kB"        | 1_000
  megabyte | "MB"        | 1_000_000
  gigabyte | "GB"        | 1_000_000_000
  terabyte | "TB"        | 1_000_000_000_000
}

// Reads a number of bytes, such as "4096" or "32GB".
fn parse_bytes(word: Str) -> Bytes? {
  unit = Unit.all.first_where(each => word.ends_with(each.suffix))
    else return Bytes.of(try word.parse_digits(10))
  count = try word.trim_suffix(unit.suffix).parse_digits(10)
  Bytes.of(try count.checked_mul(unit.bytes))
}

fn without_arguments(command: Command, words: [Str]) -> Command? {
  if words.is_empty() { command } else { none }
}

fn only(words: [Str]) -> Str? {
  if words is [word] { word } else { none }
}

expect parse("  STATUS ") == :status
expect parse(each("STATUS now", "ARM", "ARM 1 2", "ARM 9", "TAKES 1 2")) fails :bad_argument
expect parse(each("SIM WAIT 72000", "SIM WAIT 1.5s", "SIM WAIT 1s500ms")) == :wait(72_000)
expect parse("SIM WAIT {each("-1s", "24h1s", "soon", "9".repeat(30))}") fails :bad_argument
expect parse("INSERT B NEW {each("2000000", "2000kB", "2MB")}") == :insert_new(:b, 2_000_000)
expect parse("INSERT A NEW {each("GB", "-1", "1.5GB", "1001TB", "99999999TB")}") fails :bad_argument
expect parse("MIRROR {each("", "yes", "ON", "on off")}") fails :bad_argument
expect parse("SIM DESTROY {each("", "A", "-1", "1 2")}") fails :bad_argument
expect parse("MARK  she said  “no” ") == :mark("she said  “no”")
expect parse("MARK {each("a\rb", "a\u{2028}b", "x".repeat(201))}") fails :bad_argument
expect parse(each("", " ", "\t \r", "\u{B}\u{C}", "\u{A0}\u{3000}")) fails :blank_line
expect parse(each("status", "EAT pears", " . ", "\u{0}")) fails :unknown_command
expect parse(each("EAT\tpears", "ARM\r1", "ARM\u{C}1")) fails :unknown_command
expect parse([' ', 0xA0]) fails :unknown_command
expect parse(concat(["STOP", [0xE9]])) fails :unknown_command

test "any line is parsed or refused" (line: List<u8>) {
  _ = parse(line) catch _ {}
}

// The library keeps the last of these ranges for bytes that aren't UTF-8.
test "a note may hold any character but a control or a line break, and keeps it unchanged" {
  for code in 0..=0x10FFFF {
    c = Char.of(u32(code)) else continue
    note = "a{c}b"
    if code is 0..=0x1F | 0x7F..=0x9F | 0x2028 | 0x2029 | 0x10FE80..=0x10FEFF {
      expect parse("MARK {note}") fails :bad_argument
    } else {
      expect parse("MARK {note}") is :mark(kept) and kept == note
    }
  }
}

test "a direction mark can be anywhere in a note" {
  c = each(
    "\u{61C}\u{200E}\u{200F}\u{202A}\u{202B}\u{202C}\u{202D}\u{202E}".char_list()
      + "\u{2066}\u{2067}\u{2068}\u{2069}".char_list()
  )
  note = each("{c}", "{c}a", "a{c}", "{c} a {c}")
  expect parse("MARK {note}") is :mark(kept) and kept == note
}

// An unknown command ends the connection, which is too much for a mistake in an argument.
test "a command is known, whatever bytes its arguments are" (arguments: List<u8>) {
  gap = each(" ", "\t")
  verbs = "STATUS ARM PRERECORD CLOCK MIRROR ROLL MARK STOP TAKES TAKE INSERT EJECT ERASE CARDS SIM"
  for verb in verbs.words() {
    _ = parse(concat([verb, gap, arguments])) catch refusal { expect refusal == :bad_argument }
  }
}

test "any run of spaces and tabs around a command's words means what one space does" {
  gap = each("\t", "  ", " \t", "\t ", "\t\t")
  commands = "STATUS;ARM 1,2;PRERECORD 3;CLOCK 10:00:00:00 25;MIRROR on;ROLL;MARK door;STOP;"
    + "TAKES 1;TAKE 1;INSERT A NEW 1GB;INSERT A 1;EJECT A;ERASE 1;CARDS;"
    + "SIM WAIT 1s;SIM SPEED A 0;SIM FAIL A;SIM DESTROY 1"
  for line in commands.split(';') { expect parse(" {line} ".replace(" ", gap)) == parse(line) }
}
