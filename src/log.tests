fn time_of(stamp: Str) -> Millis? {
  if parse_line("{stamp} clamp on") is :entry(entry) { entry.at } else { none }
}

test "a line has a time, a signal and a level" {
  line = each("12.5 clamp on", "\t12.5  clamp\tON\r", "12.5,clamp,1", "\u{feff}12.5, clamp , on")
  change = Change { signal: "clamp", level: :on }
  expect parse_line(line) == :entry(Entry { stamp: "12.5", at: 12_500, change })
}

test "with commas, a signal's name may have spaces" {
  change = Change { signal: "jaws closed", level: :off }
  expect parse_line("1,jaws closed,0") == :entry(Entry { stamp: "1", at: 1000, change })
}

test "a time is in seconds or RFC 3339, and is cut to milliseconds" {
  expect time_of("7") == 7000
    and time_of("0.04") == 40
    and time_of("1.23499999999999999999") == 1234
  expect time_of("1970-01-01T01:00:02.5+01:00") == 2500
  expect time_of("9999-12-31T23:59:59.999Z") == max_millis
  expect time_of("253402300799.999") == max_millis
}

test "any other time is refused" {
  stamp = each("-1", "1.", ".5", "1.2.3", "1e3", "253402300800", "99999999999999999999", "noon")
  expect time_of(stamp) is none
}

test "blank lines and comments say nothing" {
  expect parse_line(each("", " \r", "# 1 clamp on")) is :blank
}

test "other lines are unreadable" {
  expect parse_line(each("1 clamp", "1 clamp up", "1 jaws closed on", "1,,on")) is :unreadable
  expect parse_line(concat(["1 ", [0xff], " on"])) is :unreadable
}

test "any bytes can be given" (bytes: List<u8>) { _ = parse_line(bytes) }

test "any time reads back" (at: Millis) {
  expect time_of("{at / 1000}.{(at % 1000).zero_pad(3)}") == at
}

test "a change is read as it's printed" {
  change = Change { signal: "jaws closed", level: each(Level.all) }
  expect Change.read("{change}") == change
  expect Change.read(each("", "cycle", " on", "cycle up")) is none
}
