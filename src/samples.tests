// Ways for tests to write logs and cycles. Every cycle here starts with `go on`.
import ./cycle { Cycle, Step }
import ./history { History }
import ./log { Change }

pub const go = Change { signal: "go", level: :on }

pub fn step(change: Str, nth: Size = 1) -> Step {
  Step { change: Change.read(change) else panic("that isn't a change"), nth }
}

// Lines may be separated by semicolons.
pub fn history_of(lines: Str) -> History {
  var read = History.new(go)
  for index, line in lines.replace(";", "\n").lines() { read.add_line(line, index + 1) }
  read
}

pub fn cycle_of(lines: Str) -> Cycle { history_of(lines).cycle(0) }
