// Ways for tests to write logs and cycles. Every cycle here starts with `go on`.
import ./cycle { Cycle, Step }
import ./history { History }
import ./ignored { Ignored }
import ./log { Change, Millis }
import ./stations { Stations }

pub const go = Change { signal: "go", level: :on }
pub const next_start = Step { change: go, is_next_start: true }

pub fn step(change: Str, nth: Size = 1) -> Step {
  Step { change: Change.read(change) else panic("that isn't a change"), nth }
}

// Lines may be separated by semicolons.
pub fn history_of(lines: Str, ignoring: Str? = none) -> History {
  var read = History.new(go, ignored_by(ignoring))
  for index, line in lines.replace(";", "\n").lines() { read.add_line(line, index + 1) }
  read
}

pub fn ignored_by(patterns: Str?) -> Ignored {
  ignored.parse(patterns else return Ignored {}, go) catch e { panic("{e}") }
}

pub fn cycle_of(lines: Str) -> Cycle { history_of(lines).cycle(0) }

// Here too, lines may be separated by semicolons.
pub fn stations_of(lines: Str) -> Stations {
  stations.parse(lines.replace(";", "\n"), go) catch e { panic("{e}") }
}

// A press clamps a part while it feeds a strip, and punches once both are done. The times are in
// milliseconds, and a step whose time is none doesn't happen.
pub fn press_cycle(clamped: Millis? = 400, fed: Millis? = 500, punched: Millis? = 1000) -> Cycle {
  var times = Map<Step, Millis>.of_pairs([(step("go on"), 0), (step("go off"), 100)])
  if clamped is some(at) { times[step("clamped on")] = at }
  if fed is some(at) { times[step("fed on")] = at }
  if punched is some(at) { times[step("punched on")] = at }
  times[next_start] = (times.values().max() else 0) + 1000
  Cycle { began: "0", times, progress: :finished }
}

// A cycle as it was when it had run for this long.
pub fn so_far(whole: Cycle, now: Int) -> Cycle {
  Cycle { ..whole, times: whole.times.filter((_, at) => at <= now), progress: :running }
}

// A finished cycle for generated tests. It has few signals, so that cycles have steps in common.
pub data Sketch { a: u8, b: u8, c: u8, d: u8?, pause: u8 }

pub fn Sketch.cycle(self) -> Cycle {
  var times = Map<Step, Millis>.of_pairs([(step("go on"), 0)])
  for (name, tenths) in [("a", @a), ("b", @b), ("c", @c)] {
    times[step("{name} on")] = Int(tenths) * 100
  }

  if @d is some(tenths) { times[step("d on")] = Int(tenths) * 100 }
  times[next_start] = (times.values().max() else 0) + Int(@pause) * 100
  Cycle { began: "0", times, progress: :finished }
}

// The station of each of a sketch's signals, or none if it's shared.
type Home = Int where 0 <= it <= 2
pub data Layout { go: Home?, a: Home?, b: Home?, c: Home?, d: Home? }

fn Layout.homes(self) -> Map<Text, Home?> {
  Map.of_pairs([("go", @go), ("a", @a), ("b", @b), ("c", @c), ("d", @d)])
}

pub fn Layout.stations(self) -> Stations {
  lines = List.filled_by(3, station => {
    signals = @homes().filter((_, home) => home == station).keys()
    "s{station}: {(signals + ["unused_{station}"]).join(", ")}"
  })

  stations_of(lines.join(";"))
}

fn Layout.home(self, of: Step) -> Home? {
  if of == step("go on") or of.is_next_start { none } else { @homes()[of.change.signal] }
}

pub fn Layout.separates(self, first: Step, second: Step) -> Bool {
  @home(first) is not none and @home(second) is not none and @home(first) != @home(second)
}

// A slow model of the learned order, in the words of the spec.
pub fn Layout.precedes(self, approved: [Cycle], first: Step, second: Step) -> Bool {
  if not @separates(first, second) { return always_held(approved, first, second) }
  approved[0].times.keys().any(between => {
    @home(between) is none
      and always_held(approved, first, between)
      and always_held(approved, between, second)
  })
}

fn always_held(approved: [Cycle], first: Step, second: Step) -> Bool {
  approved.all(one => {
    one.times.has(first) and one.times.has(second) and one.times[first] < one.times[second]
  })
}

// A time as a log writes it.
pub fn stamp(millis: Int) -> Text { "{millis / 1000}.{(millis % 1000).zero_pad(3)}" }

// A cycle's changes, each with its time in milliseconds from the start.
pub type Changes = [(Int, Str)]

// The lines of a cycle that begins at this millisecond. The changes may be given in any order.
pub fn log_of(began: Int, changes: Changes) -> Text {
  changes
    .sorted_by(((at, _)) => at)
    .map(((at, change)) => "{stamp(began + at)} {change}\n")
    .join("")
}

// The log of a press's cycle that begins at this second. It's as in `press_cycle`, but it also
// switches everything off, and the next one is due 2 s after it.
pub fn press_log(second: Int, clamped: Int = 400) -> Text {
  log_of(second * 1000, [
    (0, "go on"),
    (100, "go off"),
    (clamped, "clamped on"),
    (500, "fed on"),
    (1000, "punched on"),
    (1500, "clamped off"),
    (1500, "fed off"),
    (1500, "punched off"),
  ])
}
