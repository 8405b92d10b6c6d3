// The signals that the machine is judged without, which are given as in `lamp*, horn`.
import ./cycle { Cycle, Step }
import ./log { Change }
import ./pattern { BadPattern, Pattern }

// The patterns are in the user's order.
pub data Ignored { patterns: List<Pattern> = [] }

pub Ignored is Shown {
  fn text(self) -> Text { @patterns.map(pattern => "{pattern}").join(", ") }
}

pub fn Ignored.has(self, signal: Str) -> Bool { @patterns.any(pattern => pattern.matches(signal)) }

// The cycle as it would have been if the machine had no such signals.
pub fn Ignored.strip(self, whole: Cycle) -> Cycle {
  claim result.began == whole.began
    and result.progress == whole.progress
    and result.unreadable_line == whole.unreadable_line
  claim every step: Step {
    result.times.get(step) == if @has(step.change.signal) { none } else { whole.times.get(step) }
  }

  claim every signal in result.on_at_start { not @has(signal) }

  Cycle {
    began: whole.began,
    times: whole.times.filter((step, _) => not @has(step.change.signal)),
    on_at_start: whole.on_at_start.filter(signal => not @has(signal)),
    progress: whole.progress,
    unreadable_line: whole.unreadable_line,
  }
}

pub type Refusal = malformed(BadPattern) | matches_start(Change)

pub Refusal is Shown {
  fn text(self) -> LogLine {
    match self {
      :malformed(bad) => bad.reason
      :matches_start(start) => "a pattern matches {start.signal}, whose change starts each cycle"
    }
  }
}

// `start` is the change that begins each cycle.
pub fn parse(text: Str, start: Change) -> Ignored {
  claim if succeeds { not result.has(start.signal) }

  patterns = text.split(',').map(written => Pattern.parse(written)) catch bad {
    fail Refusal.malformed(bad)
  }

  given = Ignored { patterns }
  if given.has(start.signal) { fail Refusal.matches_start(start) }
  given
}
