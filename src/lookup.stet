// Finds steps in the history for the Slowing page, which can't afford to unpack each cycle.
import ./cycle { Step }
import ./history { History }
import ./log { Millis }
import ./packed { PackedChange, PackedStep }
import ./tally { Selection }

// The cycles that have ended, and have all of these steps.
pub fn cycles_with(seen: History, steps: [Step]) -> Selection {
  var found = Selection.first(seen.ended_count())
  for step in steps {
    wanted = PackedStep.pack(step, seen.signals, seen.start) else return Selection.first(0)
    found = seen.tallies.narrow(found, wanted.id, wanted.count)
  }

  found
}

// Some steps whose times are wanted in many cycles.
pub type StepFinder { step_count: Size, positions: Map<PackedStep, Size> }

pub fn StepFinder.new(seen: History, steps: [Step]) -> StepFinder {
  var positions = Map<PackedStep, Size>()
  for position, step in steps {
    if PackedStep.pack(step, seen.signals, seen.start) is some(wanted) {
      positions[wanted] = position
    }
  }

  StepFinder { step_count: steps.size, positions }
}

// The time of each of the steps in one cycle.
pub fn StepFinder.times_in(self, seen: History, index: Size) -> List<Millis?> {
  var times = List<Millis?>.filled(@step_count, none)
  var counts = List<Size>.filled(seen.signals.id_count(), 0)
  for PackedChange { id, at } in seen.cycles[index].changes {
    counts[id] += 1
    if @positions.get(PackedStep { id, count: counts[id] }) is some(position) {
      times[position] = at
    }
  }

  times
}
