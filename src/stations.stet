// Which signals belong to which station, and the file that says so. Each of its lines has a name
// and some patterns, as in `capper: cap_*, torque_ok`.
import io
import ./cycle { Step }
import ./log { Change }

const shared_name = "shared"

// A position in `Stations.names`. What's shared has none.
pub type Station = Size

// `stem` is the pattern without its `*`.
pub data Pattern { stem: Text, is_exact: Bool, station: Station? }

pub Pattern is Shown {
  fn text(self) -> Text {
    if @is_exact { @stem } else { "{@stem}*" }
  }
}

pub fn Pattern.matches(self, signal: Str) -> Bool {
  if @is_exact { signal == @stem } else { signal.starts_with(@stem) }
}

// The names and patterns are in the file's order. `start` is the change that begins each cycle.
pub type Stations {
  pub readonly start: Change,
  pub readonly names: List<Text> = [],
  pub readonly patterns: List<Pattern> = [],
}

pub fn Stations.name(self, station: Station?) -> Str {
  if station is some(position) { @names[position] } else { shared_name }
}

spec fn Pattern.beats(self, other: Pattern) -> Bool {
  if @is_exact == other.is_exact { @stem.size > other.stem.size } else { @is_exact }
}

spec fn Stations.is_won_by(self, signal: Str, winner: Pattern) -> Bool {
  winner.matches(signal)
    and every other in @patterns { not (other.matches(signal) and other.beats(winner)) }
}

// An exact name wins, and then the longest pattern. Returns none for a shared signal.
pub fn Stations.of_signal(self, signal: Str) -> Station? {
  claim if @patterns.any(pattern => pattern.matches(signal)) {
    any winner in @patterns { @is_won_by(signal, winner) and result == winner.station }
  } else {
    result is none
  }

  best = try @patterns.max_by(pattern => {
    (pattern.matches(signal), pattern.is_exact, pattern.stem.size)
  })

  if best.matches(signal) { best.station } else { none }
}

// Every station follows a cycle's start and holds up the next, so those are always shared.
pub fn Stations.of_step(self, step: Step) -> Station? {
  if step.change == @start { none } else { @of_signal(step.change.signal) }
}

pub table Mistake  | reason: LogLine {
  not_utf8         | "it isn't UTF-8"
  no_colon         | "there's no colon after the station's name"
  empty_name       | "the station's name is empty"
  empty_pattern    | "a pattern is empty"
  inner_star       | "a * can only end a pattern"
  repeated_name    | "the name is repeated"
  repeated_pattern | "a pattern is repeated"
}

pub data BadLine { number: Int, mistake: Mistake }

pub BadLine is Shown {
  fn text(self) -> LogLine { "line {@number}: {@mistake.reason}" }
}

pub fn load(path: Path, start: Change) -> Stations {
  // Reading a named pipe could wait forever. A folder is refused by the read, in better words.
  if io.stat(path) is some(found) and found.kind is not :file | :folder {
    fail io.error(path, :not_file)
  }

  parse(io.read(path), start)
}

pub fn parse(contents: [u8], start: Change) -> Stations {
  var read = Stations { start }, given = Given {}
  lines = (contents.strip_prefix("\u{feff}") else contents).split('\n').list()
  for index, line in lines {
    if line.trim().is_empty() or line.trim().starts_with("#") { continue }
    read.add_line(line, edit given) catch mistake { fail BadLine { number: index + 1, mistake } }
  }

  read
}

// The names and patterns so far, as they were written.
type Given { names: Set<Text> = Set(), patterns: Set<Text> = Set() }

fn Stations.add_line(edit self, line: [u8], edit given: Given) {
  text = line.utf8() else fail Mistake.not_utf8
  (head, some(patterns)) = text.cut(':') else fail Mistake.no_colon
  name = head.trim()
  if name.is_empty() { fail Mistake.empty_name }
  if not given.names.add(name) { fail Mistake.repeated_name }

  station: Station? = if name == shared_name { none } else { @names.size }
  if station is not none { @names.push(name) }
  for written in patterns.split(',') {
    @patterns.push(parse_pattern(written.trim(), station))
    if not given.patterns.add(written.trim()) { fail Mistake.repeated_pattern }
  }
}

pub fn parse_pattern(text: Str, station: Station? = none) -> Pattern {
  if text.is_empty() { fail Mistake.empty_pattern }
  stem = text.trim_suffix("*")
  if stem.has('*') { fail Mistake.inner_star }
  Pattern { stem, is_exact: stem == text, station }
}
