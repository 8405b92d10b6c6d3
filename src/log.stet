// The log's format. Each line has a time, a signal and its new level, as in `12.48 clamp on`.
import time

// The end of the year 9999, which is also the last time that RFC 3339 can write.
const max_millis = 253_402_300_799_999

// A time on the log's own clock, or the time between two of them.
pub type Millis = Int where 0 <= it <= max_millis

pub type Level = off | on

pub table Level.other(self) -> Level {
  :off => :on
  :on  => :off
}

pub data Change { signal: Text, level: Level }

// `stamp` is the time as the log wrote it.
pub data Entry { stamp: Text, at: Millis, change: Change }

pub type Line = entry(Entry) | blank | unreadable

pub Change is FromText {
  misfit = "must be a signal and then on or off, as in \"cycle on\""

  fn read(text: Str) -> Change? {
    (signal, level) = text.trim().cut_last(' ')
    parse_change(signal.trim(), try level)
  }
}

pub Change is Shown {
  fn text(self) -> Text { "{@signal} {@level.name}" }
}

pub fn parse_line(bytes: [u8]) -> Line {
  line = bytes.strip_prefix("\u{feff}") else bytes
  if line.trim().is_empty() or line.trim().starts_with("#") { return :blank }
  text = line.utf8() else return :unreadable

  fields = if text.has(',') {
    text.split(',').map(part => part.trim())
  } else {
    text.words().list()
  }

  [stamp, signal, level] = fields else return :unreadable
  at = parse_time(stamp) else return :unreadable
  change = parse_change(signal, level) else return :unreadable
  :entry(Entry { stamp, at, change })
}

fn parse_change(signal: Str, level: Str) -> Change? {
  if signal.is_empty() { return none }
  match level.lower_ascii() {
    "on" | "1" => Change { signal, level: :on }
    "off" | "0" => Change { signal, level: :off }
    else => none
  }
}

fn parse_time(stamp: Str) -> Millis? {
  if time.parse(stamp) is some(moment) { return Millis.of(moment.ms()) }

  (whole, fraction) = stamp.cut('.')
  digits = fraction else "0"
  if digits.is_empty() or not digits.bytes.all(byte => byte.is_digit()) { return none }
  seconds = try Millis.of(try whole.parse_digits(10))
  thousandths = try digits.first_bytes(3).pad_end(3, '0').parse_digits(10)
  Millis.of(seconds * 1000 + thousandths)
}
