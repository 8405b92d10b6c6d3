// Cycles and steps as the history keeps them, with numbers in place of the signals' names.
import ./cycle { Cycle, Progress, Step }
import ./ignored { Ignored }
import ./log { Change, Millis }
import ./signals { ChangeId, Signals, Snapshot }

pub data PackedChange { id: ChangeId, at: Millis }

pub data PackedCycle {
  stamp: Text,
  began: Millis,
  changes: List<PackedChange> = [],
  levels_at_start: Snapshot,
  progress: Progress = :running,
  unreadable_line: Int? = none,
}

pub fn PackedCycle.unpack(self, known: Signals, start: Change, left_out: Ignored) -> Cycle {
  var times = Map<Step, Millis>(), counts = Map<ChangeId, Int>()
  for PackedChange { id, at } in @changes {
    if left_out.has(known.name_of(id)) { continue }
    counts.increment(id)
    times[PackedStep { id, count: counts[id] }.unpack(known, start)] = at
  }

  Cycle {
    began: @stamp,
    times,
    on_at_start: known.that_were_on(@levels_at_start).filter(signal => not left_out.has(signal)),
    progress: @progress,
    unreadable_line: @unreadable_line,
  }
}

// The step at which a cycle has had this change `count` times.
pub data PackedStep { id: ChangeId, count: Size }

// The opposite of `unpack`. Returns none if no cycle of this log can have the step.
pub fn PackedStep.pack(step: Step, known: Signals, start: Change) -> PackedStep? {
  count = if step.is_next_start { 2 } else { step.nth }
  packed = PackedStep { id: try known.id_of(step.change), count }
  if count > 0 and packed.unpack(known, start) == step { packed } else { none }
}

fn PackedStep.unpack(self, known: Signals, start: Change) -> Step {
  change = known.change_of(@id)
  is_next_start = @count > 1 and change == start
  Step { change, nth: if is_next_start { 1 } else { @count }, is_next_start }
}
