// What a generator shows this many samples after it was set to `start`.
fn shown_after(start: Str, rate: Rate, count: Int) -> Text {
  set_at = 1_000_000
  generator = Generator { set_at, set_to: parse(start, rate) else panic("bad timecode") }
  generator.timecode_at(set_at + count).text()
}

const hour = 3600 * samples.per_second

test "a frame lasts from its first sample to its last" {
  expect shown_after("10:00:00:00", :pal, each(0, 1919)) == "10:00:00:00"
  expect shown_after("10:00:00:00", :pal, 1920) == "10:00:00:01"
  expect shown_after("10:00:00:00", :pal, -1) == "09:59:59:24"
  expect shown_after("10:00:00:00", :ntsc, 1601) == "10:00:00:00"
  expect shown_after("10:00:00:00", :ntsc, 1602) == "10:00:00:01"
}

test "after an hour, NTSC timecode is 3.6 seconds behind unless it drops frames" {
  expect shown_after("00:00:00:00", each(:film, :pal, :thirty), hour) == "01:00:00:00"
  expect shown_after("00:00:00:00", :film_ntsc, hour) == "00:59:56:09"
  expect shown_after("00:00:00:00", :ntsc, hour) == "00:59:56:12"
  expect shown_after("00:00:00;00", :ntsc_drop, hour) == "01:00:00;00"
}

test "drop-frame skips two labels a minute, except every tenth" {
  expect shown_after("00:00:59;29", :ntsc_drop, 1602) == "00:01:00;02"
  expect shown_after("00:09:59;29", :ntsc_drop, 1602) == "00:10:00;00"
  expect parse(each("00:01:00;00", "00:01:00:01"), :ntsc_drop) is none
}

test "timecode wraps at midnight, in both directions" {
  expect shown_after("23:59:59:23", :film, 2000) == "00:00:00:00"
  expect shown_after("00:00:00;00", :ntsc_drop, -1) == "23:59:59;29"
}

test "a timecode that doesn't exist is refused" {
  expect parse(each("24:00:00:00", "00:60:00:00", "00:00:60:00", "00:00:00:25"), :pal) is none
  expect parse(each("", "0:00:00:00", "00:00:00;00", "-1:00:00:00", "é:00:00:00"), :pal) is none
}

test "a timecode reads back as it's shown" (rate: Rate, number: u32) {
  timecode = of_frame(rate, Int(number) % rate.frames_per_day())
  expect parse(timecode.text(), rate) == timecode
}
