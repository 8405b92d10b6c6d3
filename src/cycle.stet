// One cycle of the machine: which changes it had, and when.
import json { Json }
import ./log { Change, Millis }

// A signal may switch several times in a cycle, so a step is the first, second or later time that
// the cycle has a change. The next cycle's start is a step too, so that it can be awaited like any
// other signal.
pub data Step { change: Change, nth: Size = 1, is_next_start: Bool = false }

pub Step is Json

pub Step is Shown {
  fn text(self) -> Text {
    if @is_next_start { return "{@change} (next cycle)" }
    if @nth == 1 { "{@change}" } else { "{@change} #{@nth}" }
  }
}

// A cycle is finished when the next one starts, and is cut off if the log's clock restarts first.
pub type Progress = running | finished | cut_off

pub data Cycle {
  began: Text,               // as the log wrote it
  times: Map<Step, Millis>,  // counted from the start, in the log's order
  on_at_start: List<Text> = [],
  progress: Progress,
  unreadable_line: Int? = none,  // the first in this cycle
}

// The time of its last change.
pub fn Cycle.length(self) -> Millis { @times.values().max() else 0 }

// The time of the last of these steps to have happened, or else the cycle's start.
pub fn Cycle.last_time_of(self, steps: [Step]) -> Millis {
  claim every step in steps {
    if @times.get(step) is some(time) { time <= result }
  }

  claim result == 0 or any step in steps { @times.get(step) == result }

  steps.filter_map(step => @times.get(step)).max() else 0
}

// How long it was from a step to its signal's next change, or none if the cycle has no such change.
pub fn Cycle.time_to_undo(self, step: Step) -> Int? {
  claim if result is some(lasted) {
    @times.has(step) and any later, at in @times {
      later.change.signal == step.change.signal
        and later.change.level != step.change.level
        and lasted == at - @times[step]
    }
  }

  // A signal's changes alternate, so only two steps can be the next. A search would be slow in a
  // cycle that a blinking lamp has filled.
  own = try @times.position(step)
  change = Change { signal: step.change.signal, level: step.change.level.other() }
  for nth in step.nth..=step.nth + 1 {
    if @times.position(Step { change, nth }) is some(next) and next > own {
      return @times.value_at(next) - @times.value_at(own)
    }
  }

  none
}

// A step lasts until its signal's next change, or else until the cycle ends.
pub fn Cycle.time_held(self, step: Step) -> Int {
  @time_to_undo(step) else (@length() - @times[step])
}

// This is what `whole` was when it had run for `now`. What's due at that instant may be still to
// come.
pub spec fn Cycle.is_moment_of(self, whole: Cycle, now: Int) -> Bool {
  (every step, at in @times { whole.times.get(step) == at and at <= now })
    and (every step, at in whole.times {
      if at < now { @times.has(step) }
    })
}

pub spec fn Cycle.is_within(self, length: Int) -> Bool {
  every _, at in @times { at <= length }
}

// Two logs may count from the same zero, so the time that a cycle began isn't enough to know it by.
pub fn Cycle.is_same_as(self, other: Cycle) -> Bool {
  @began == other.began and @times == other.times
}
