// What a stall's box says of signals that aren't overdue, but may be what the machine awaits.
import ./cycle { Cycle, Step }
import ./log { Change }
import ./monitor { Monitor }
import ./order { Order }
import ./words

pub type Warning = flicker(step: Step, lasted: Int) | dropout(signal: Text)

pub Warning is Shown {
  fn text(self) -> Text {
    match self {
      :flicker(step, lasted) => {
        Change { signal, level } = step.change
        "{signal} was {level.name} for only {words.duration(lasted)}, "
          + "and is {level.other().name} again."
      }
      :dropout(signal) => "{signal} is off, though it was on throughout every approved cycle."
    }
  }
}

pub fn in_stall(machine: Monitor, overdue: [Step]) -> List<Warning> {
  flickers(machine, overdue) + dropouts(machine)
}

fn dropouts(machine: Monitor) -> List<Warning> {
  dropped = machine.usual.always_on.keys().filter(signal => machine.seen.level(signal) == :off)
  dropped.map(signal => Warning.dropout(signal))
}

// A signal gets one warning, though two overdue changes may each follow a flicker of it.
fn flickers(machine: Monitor, overdue: [Step]) -> List<Warning> {
  current = machine.latest else panic("a stall has a cycle")
  var by_signal = Map<Text, Warning>()
  for step, _ in machine.usual.order.times {
    lasted = flicker_time(machine, current, step) else continue
    if overdue.any(blamed => is_last_before(machine.usual.order, step, blamed)) {
      by_signal[step.change.signal] = :flicker(step, lasted)
    }
  }

  by_signal.values()
}

// How long the step lasted, if that was too short and its signal is now at the other level.
fn flicker_time(machine: Monitor, current: Cycle, step: Step) -> Int? {
  if machine.seen.level(step.change.signal) != step.change.level.other() { return none }
  lasted = try current.time_to_undo(step)
  is_short = machine.usual.order.approved.all(one => 2 * lasted < one.time_held(step))
  if is_short { lasted } else { none }
}

// Whether the step is its signal's last among the predecessors of `blamed`.
fn is_last_before(known: Order, step: Step, blamed: Step) -> Bool {
  known.precedes(step, blamed) and not known.times.any((later, _) => {
    later.change.signal == step.change.signal
      and known.precedes(step, later)
      and known.precedes(later, blamed)
  })
}
