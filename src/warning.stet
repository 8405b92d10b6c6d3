// What a stall's box says of signals that aren't overdue, but may be what the machine awaits.
import ./cycle { Cycle, Step }
import ./log { Change }
import ./monitor { Monitor }
import ./normal { is_on_throughout }
import ./order { Order, is_ordered }
import ./words

pub type Warning = flicker(step: Step, lasted: Int) | dropout(signal: Text)

pub Warning is Shown {
  fn text(self) -> Text {
    match self {
      :flicker(step, lasted) => {
        Change { signal, level } = step.change
        "{signal} was {level.name} for only {words.duration(lasted)}, "
          + "and is {level.other().name} again."
      }
      :dropout(signal) => "{signal} is off, though it was on throughout every approved cycle."
    }
  }
}

spec fn Warning.signal(self) -> Text {
  match self {
    :flicker(step, _) => step.change.signal
    :dropout(signal) => signal
  }
}

spec fn is_last_predecessor(known: Order, step: Step, blamed: Step) -> Bool {
  is_ordered(known, step, blamed) and every later: Step {
    if is_ordered(known, step, later) and is_ordered(known, later, blamed) {
      later.change.signal != step.change.signal
    }
  }
}

spec fn was_undone_early(machine: Monitor, current: Cycle, step: Step, lasted: Int) -> Bool {
  current.time_to_undo(step) == lasted
    and machine.seen.level(step.change.signal) is some(level)
    and level != step.change.level
    and every one in machine.usual.order.approved { 2 * lasted < one.time_held(step) }
}

spec fn Warning.is_true_of(self, machine: Monitor, overdue: [Step]) -> Bool {
  match self {
    :flicker(step, lasted) => machine.latest is some(current)
      and any blamed in overdue { is_last_predecessor(machine.usual.order, step, blamed) }
      and was_undone_early(machine, current, step, lasted)
    :dropout(signal) =>
      is_on_throughout(machine.usual.order.approved, signal) and machine.seen.level(signal) == :off
  }
}

pub fn in_stall(machine: Monitor, overdue: [Step]) -> List<Warning> {
  claim every one in result { one.is_true_of(machine, overdue) }

  // Nothing is overlooked.
  claim every due: Warning {
    if due.is_true_of(machine, overdue) {
      any one in result { one.signal() == due.signal() }
    }
  }

  flickers(machine, overdue) + dropouts(machine)
}

fn dropouts(machine: Monitor) -> List<Warning> {
  claim every one: Warning {
    result.has(one) == (one is :dropout(_) and one.is_true_of(machine, []))
  }

  now_off = machine.usual.always_on.keys().filter(signal => machine.seen.level(signal) == :off)
  now_off.map(signal => Warning.dropout(signal))
}

// A signal gets one warning, though two overdue changes may each follow a flicker of it.
fn flickers(machine: Monitor, overdue: [Step]) -> List<Warning> {
  claim every one in result { one is :flicker(_, _) and one.is_true_of(machine, overdue) }
  claim every step: Step, lasted: Int {
    if Warning.flicker(step, lasted).is_true_of(machine, overdue) {
      any one in result { one.signal() == step.change.signal }
    }
  }

  current = machine.latest else panic("a stall has a cycle")
  var by_signal = Map<Text, Warning>()
  for step, _ in machine.usual.order.times {
    invariant every signal, kept in by_signal {
      kept.signal() == signal and kept is :flicker(_, _) and kept.is_true_of(machine, overdue)
    }

    invariant every done: Step, time: Int {
      if not _rest.has(done) and Warning.flicker(done, time).is_true_of(machine, overdue) {
        by_signal.has(done.change.signal)
      }
    }

    lasted = flicker_time(machine, current, step) else continue
    if overdue.any(blamed => is_last_before(machine.usual.order, step, blamed)) {
      by_signal[step.change.signal] = :flicker(step, lasted)
    }
  }

  by_signal.values()
}

// How long the step lasted, if that was too short and its signal is now at the other level.
fn flicker_time(machine: Monitor, current: Cycle, step: Step) -> Int? {
  claim every time: Int {
    (result == time) == was_undone_early(machine, current, step, time)
  }

  if machine.seen.level(step.change.signal) != step.change.level.other() { return none }
  lasted = try current.time_to_undo(step)
  is_short = machine.usual.order.approved.all(one => 2 * lasted < one.time_held(step))
  if is_short { lasted } else { none }
}

// Whether the step is its signal's last among the predecessors of `blamed`.
fn is_last_before(known: Order, step: Step, blamed: Step) -> Bool {
  claim result == is_last_predecessor(known, step, blamed)

  known.precedes(step, blamed) and not known.times.any((later, _) => {
    later.change.signal == step.change.signal
      and known.precedes(step, later)
      and known.precedes(later, blamed)
  })
}

pub proof fn no_warning_names_an_ignored_signal(machine: Monitor, overdue: [Step], one: Warning) {
  require one.is_true_of(machine, overdue)
  claim not machine.seen.ignored.has(one.signal())
}
