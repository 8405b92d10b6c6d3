// The ways in which a cycle can differ from the normal one.
import ./cycle { Cycle, Step }
import ./log { Millis }
import ./normal { Normal }
import ./order { Order, comes_next, is_ordered }
import ./words

part proofs/fault

pub type Fault =
  | unreadable(line: Int)
  | cut_off
  | missing(Step)
  | early(step: Step, predecessor: Step)
  | late(step: Step, excess: Int)
  | unexpected(Step)

pub Fault is Shown {
  fn text(self) -> Text {
    match self {
      :unreadable(line) => "line {line} of the log is unreadable"
      :cut_off => "the log's clock went back"
      :missing(step) => "{step} never came"
      :early(step, predecessor) => "{step} came before {predecessor}"
      :late(step, excess) => "{step} came {words.duration(excess)} late"
      :unexpected(step) => "{step} is in no approved cycle"
    }
  }
}

spec fn came_by(judged: Cycle, step: Step, at: Int) -> Bool {
  judged.times.get(step) is some(time) and time <= at
}

spec fn came_after(judged: Cycle, step: Step, at: Int) -> Bool {
  judged.times.get(step) is some(time) and time > at
}

spec fn is_out_of_order(judged: Cycle, known: Order, step: Step, predecessor: Step) -> Bool {
  is_ordered(known, predecessor, step)
    and judged.times.get(step) is some(at)
    and came_after(judged, predecessor, at)
}

spec fn is_unexpected(judged: Cycle, approved: [Cycle], step: Step) -> Bool {
  judged.times.has(step) and approved.size > 0 and every one in approved { not one.times.has(step) }
}

spec fn was_ready_at(judged: Cycle, known: Order, step: Step, at: Int) -> Bool {
  every earlier: Step {
    if is_ordered(known, earlier, step) { came_by(judged, earlier, at) }
  }
}

spec fn is_late(judged: Cycle, usual: Normal, step: Step) -> Bool {
  judged.times.get(step) is some(at)
    and was_ready_at(judged, usual.order, step, at)
    and usual.is_past_deadline(judged, at, step)
}

spec fn names_early_step(faults: [Fault], known: Order, step: Step) -> Bool {
  any fault in faults {
    fault is :early(named, _) and (named == step or is_ordered(known, named, step))
  }
}

pub spec fn Fault.is_true_of(self, judged: Cycle, usual: Normal) -> Bool {
  match self {
    :unreadable(line) => judged.unreadable_line == line
    :cut_off => judged.progress is :cut_off
    :missing(step) => judged.progress is :finished and comes_next(usual.order, judged, step)
    :early(step, predecessor) => is_out_of_order(judged, usual.order, step, predecessor)
    :late(step, excess) => is_late(judged, usual, step) and excess > 0
    :unexpected(step) => is_unexpected(judged, usual.order.approved, step)
  }
}

// Faults of the log come first, then missing steps, and then the rest in the order they happened.
// Of several missing steps, only those that should have come next are named.
pub fn faults_of(judged: Cycle, usual: Normal) -> List<Fault> {
  claim every fault in result { fault.is_true_of(judged, usual) }

  // Nothing is overlooked.
  claim if judged.unreadable_line is some(line) { result.has(:unreadable(line)) }
  claim if judged.progress is :cut_off { result.has(:cut_off) }
  claim every step: Step {
    if judged.progress is :finished and comes_next(usual.order, judged, step) {
      result.has(:missing(step))
    }
  }

  claim every step: Step {
    if is_unexpected(judged, usual.order.approved, step) { result.has(:unexpected(step)) }
  }

  claim every step: Step {
    if is_late(judged, usual, step) {
      any fault in result { fault is :late(named, _) and named == step }
    }
  }

  // If a step overtook a predecessor, it's named, or else an earlier step that was out of order.
  claim every step: Step, predecessor: Step {
    if is_out_of_order(judged, usual.order, step, predecessor) {
      names_early_step(result, usual.order, step)
    }
  }

  var faults = List<Fault>()
  if judged.unreadable_line is some(line) { faults.push(:unreadable(line)) }
  match judged.progress {
    :running => {}
    :cut_off => faults.push(:cut_off)
    :finished => for step in usual.order.awaited(judged) { faults.push(:missing(step)) }
  }

  for step, at in judged.times {
    if step_fault(judged, usual, step, at) is some(fault) { faults.push(fault) }
  }

  prove every step: Step, predecessor: Step {
    if is_out_of_order(judged, usual.order, step, predecessor) {
      names_early_step(faults, usual.order, step)
    }
  } by {
    broken_ordering_is_named(judged, usual, faults, step, predecessor)
  }

  faults
}

// What's wrong with a step that happened at this time, if anything.
fn step_fault(judged: Cycle, usual: Normal, step: Step, at: Millis) -> Fault? {
  proved require judged.times.get(step) == at
  claim if result is some(fault) { fault.is_true_of(judged, usual) }
  claim if is_unexpected(judged, usual.order.approved, step) { result == :unexpected(step) }
  claim if is_late(judged, usual, step) { result is some(:late(named, _)) and named == step }
  claim (result is some(:early(named, _)) and named == step)
    or is_answered_for(judged, usual.order, step, at)

  if usual.order.approved.is_empty() { return none }
  if not usual.allowed.has(step) { return :unexpected(step) }
  learned = try usual.timings.get(step)

  if later_predecessor(judged, usual, step, at) is some(predecessor) {
    return :early(step, predecessor)
  }

  if at <= learned.deadline(judged) or not was_ready(judged, usual, step, at) { return none }
  :late(step, at - judged.last_time_of(learned.cue.after) - learned.cue.usual)
}

// Finds a predecessor that came after this time. A direct one that came in time answers for those
// before it, but a missing one can't, so the search goes back through such gaps. The missing one
// itself is left to be named as overdue or missing.
fn later_predecessor(judged: Cycle, usual: Normal, step: Step, at: Millis) -> Step? {
  proved require usual.timings.has(step)
  claim if result is some(found) {
    is_ordered(usual.order, found, step) and came_after(judged, found, at)
  } else {
    is_answered_for(judged, usual.order, step, at)
  }

  var gaps = Set<Step>(), searched = 0
  direct = usual.timings[step].gate.after
  if first_later(judged, direct, at, edit gaps) is some(found) { return found }
  while searched < gaps.size {
    invariant every gap in gaps { is_ordered(usual.order, gap, step) }
    invariant is_searched(judged, direct, at, gaps)
    invariant every index in 0..searched {
      is_searched(judged, usual.timings[gaps.key_at(index)].gate.after, at, gaps)
    }

    behind = usual.timings[gaps.key_at(searched)].gate.after
    if first_later(judged, behind, at, edit gaps) is some(found) { return found }
    searched += 1
  }

  prove every earlier: Step {
    if is_ordered(usual.order, earlier, step) and came_after(judged, earlier, at) {
      has_timely_step_between(judged, usual.order, earlier, step, at)
    }
  } by {
    search_is_complete(judged, usual, earlier, step, at, gaps)
  }

  none
}

// Adds the steps that haven't come to `gaps`. A tie is too close to call a fault.
fn first_later(judged: Cycle, steps: [Step], at: Millis, edit gaps: Set<Step>) -> Step? {
  claim if result is some(found) {
    steps.has(found) and came_after(judged, found, at)
  } else {
    is_searched(judged, steps, at, gaps)
  }

  claim (old gaps).keys().is_prefix_of(gaps.keys())
  claim every gap in old gaps { gaps.has(gap) }
  claim every gap in gaps {
    (old gaps).has(gap) or (steps.has(gap) and not judged.times.has(gap))
  }

  for step in steps {
    match judged.times.get(step) {
      some(time) => if time > at { return step }
      none => gaps.add(step)
    }
  }

  none
}

fn was_ready(judged: Cycle, usual: Normal, step: Step, at: Millis) -> Bool {
  claim result == was_ready_at(judged, usual.order, step, at)

  usual.timings.all((other, _) => {
    (judged.times.get(other) is some(time) and time <= at) or not usual.order.precedes(other, step)
  })
}

// A line that was unreadable stays so, but nothing else is held against an approved cycle, whether
// it's whole or still running.
pub proof fn approved_cycles_have_no_fault(
  usual: Normal,
  index: Size,
  current: Cycle,
  now: Int,
  fault: Fault,
) {
  require index < usual.order.approved.size
  require current.is_moment_of(usual.order.approved[index], now)
  require current.progress is :running or identical(current, usual.order.approved[index])
  require current.progress is not :cut_off, fault.is_true_of(current, usual)
  claim fault is :unreadable(_)
}
