// Which signals belong to which station, and the file that says so. Each of its lines has a name
// and some patterns, as in `capper: cap_*, torque_ok`.
import ./cycle { Step }
import ./log { Change }
import ./ordinary_file
import ./pattern { BadPattern, Pattern }

const shared_name = "shared"

// A position in `Stations.names`. What's shared has none.
pub type Station = Size

// One of the file's patterns, and the station on whose line it is.
pub data Rule { pattern: Pattern, station: Station? }

// The names and rules are in the file's order. `start` is the change that begins each cycle.
pub type Stations {
  pub readonly start: Change,
  pub readonly names: List<Text> = [],
  pub readonly rules: List<Rule> = [],
}

pub fn Stations.name(self, station: Station?) -> Str {
  if station is some(position) { @names[position] } else { shared_name }
}

spec fn beats(one: Pattern, other: Pattern) -> Bool {
  if one.is_exact == other.is_exact { one.stem.size > other.stem.size } else { one.is_exact }
}

spec fn Stations.is_won_by(self, signal: Str, winner: Pattern) -> Bool {
  winner.matches(signal) and every other in @rules {
    not (other.pattern.matches(signal) and beats(other.pattern, winner))
  }
}

// An exact name wins, and then the longest pattern. Returns none for a shared signal.
pub fn Stations.of_signal(self, signal: Str) -> Station? {
  claim if @rules.any(rule => rule.pattern.matches(signal)) {
    any winner in @rules {
      @is_won_by(signal, winner.pattern) and result == winner.station
    }
  } else {
    result is none
  }

  best = try @rules.max_by(rule => {
    (rule.pattern.matches(signal), rule.pattern.is_exact, rule.pattern.stem.size)
  })

  if best.pattern.matches(signal) { best.station } else { none }
}

// Every station follows a cycle's start and holds up the next, so those are always shared.
pub fn Stations.of_step(self, step: Step) -> Station? {
  if step.change == @start { none } else { @of_signal(step.change.signal) }
}

pub type Mistake =
  | not_utf8
  | no_colon
  | empty_name
  | bad_pattern(BadPattern)
  | repeated_name
  | repeated_pattern

table Mistake.reason(self) -> LogLine {
  :not_utf8         => "it isn't UTF-8"
  :no_colon         => "there's no colon after the station's name"
  :empty_name       => "the station's name is empty"
  :bad_pattern(bad) => bad.reason
  :repeated_name    => "the name is repeated"
  :repeated_pattern => "a pattern is repeated"
}

pub data BadLine { number: Int, mistake: Mistake }

pub BadLine is Shown {
  fn text(self) -> LogLine { "line {@number}: {@mistake.reason()}" }
}

pub fn load(path: Path, start: Change) -> Stations { parse(ordinary_file.read(path), start) }

pub fn parse(contents: [u8], start: Change) -> Stations {
  var read = Stations { start }, given = Given {}
  lines = (contents.strip_prefix("\u{feff}") else contents).split('\n').list()
  for index, line in lines {
    if line.trim().is_empty() or line.trim().starts_with("#") { continue }
    read.add_line(line, edit given) catch mistake { fail BadLine { number: index + 1, mistake } }
  }

  read
}

// The names and patterns so far, as they were written.
type Given { names: Set<Text> = Set(), patterns: Set<Text> = Set() }

fn Stations.add_line(edit self, line: [u8], edit given: Given) {
  text = line.utf8() else fail Mistake.not_utf8
  (head, some(patterns)) = text.cut(':') else fail Mistake.no_colon
  name = head.trim()
  if name.is_empty() { fail Mistake.empty_name }
  if not given.names.add(name) { fail Mistake.repeated_name }

  station: Station? = if name == shared_name { none } else { @names.size }
  if station is not none { @names.push(name) }
  for written in patterns.split(',') {
    parsed = Pattern.parse(written) catch bad { fail Mistake.bad_pattern(bad) }
    @rules.push(Rule { pattern: parsed, station })
    if not given.patterns.add(written.trim()) { fail Mistake.repeated_pattern }
  }
}
