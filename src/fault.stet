// The ways in which a cycle can differ from the normal one.
import ./cycle { Cycle, Step }
import ./log { Millis }
import ./normal { Normal }
import ./words

pub type Fault =
  | unreadable(line: Int)
  | cut_off
  | missing(Step)
  | early(step: Step, predecessor: Step)
  | late(step: Step, excess: Int)
  | unexpected(Step)

pub Fault is Shown {
  fn text(self) -> Text {
    match self {
      :unreadable(line) => "line {line} of the log is unreadable"
      :cut_off => "the log's clock went back"
      :missing(step) => "{step} never came"
      :early(step, predecessor) => "{step} came before {predecessor}"
      :late(step, excess) => "{step} came {words.duration(excess)} late"
      :unexpected(step) => "{step} is in no approved cycle"
    }
  }
}

// Faults of the log come first, then missing steps, and then the rest in the order they happened.
// Of several missing steps, only those that should have come next are named.
pub fn faults_of(judged: Cycle, usual: Normal) -> List<Fault> {
  var faults = List<Fault>()
  if judged.unreadable_line is some(line) { faults.push(:unreadable(line)) }
  match judged.progress {
    :running => {}
    :cut_off => faults.push(:cut_off)
    :finished => for step in usual.order.awaited(judged) { faults.push(:missing(step)) }
  }

  for step, at in judged.times {
    if step_fault(judged, usual, step, at) is some(fault) { faults.push(fault) }
  }

  faults
}

// What's wrong with a step that happened at this time, if anything.
fn step_fault(judged: Cycle, usual: Normal, step: Step, at: Millis) -> Fault? {
  if usual.order.approved.is_empty() { return none }
  if not usual.allowed.has(step) { return :unexpected(step) }
  learned = try usual.timings.get(step)

  if later_predecessor(judged, usual, learned.gate.after, at) is some(predecessor) {
    return :early(step, predecessor)
  }

  if at <= learned.deadline(judged) or not was_ready(judged, usual, step, at) { return none }
  :late(step, at - judged.last_time_of(learned.cue.after) - learned.cue.usual)
}

// Finds a predecessor that came after this time. A direct one that came in time answers for those
// before it, but a missing one can't, so the search goes back through such gaps. The missing one
// itself is left to be named as overdue or missing.
fn later_predecessor(judged: Cycle, usual: Normal, direct: [Step], at: Millis) -> Step? {
  var gaps = Set<Step>(), searched = 0
  if first_later(judged, direct, at, edit gaps) is some(found) { return found }
  while searched < gaps.size {
    behind = usual.timings[gaps.key_at(searched)].gate.after
    if first_later(judged, behind, at, edit gaps) is some(found) { return found }
    searched += 1
  }

  none
}

// Adds the steps that haven't come to `gaps`. A tie is too close to call a fault.
fn first_later(judged: Cycle, steps: [Step], at: Millis, edit gaps: Set<Step>) -> Step? {
  for step in steps {
    match judged.times.get(step) {
      some(time) => if time > at { return step }
      none => gaps.add(step)
    }
  }

  none
}

fn was_ready(judged: Cycle, usual: Normal, step: Step, at: Millis) -> Bool {
  usual.timings.all((other, _) => {
    (judged.times.get(other) is some(time) and time <= at) or not usual.order.precedes(other, step)
  })
}
