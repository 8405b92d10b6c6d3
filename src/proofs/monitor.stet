// What ignoring a signal changes, and what it leaves alone.
part of monitor

// Ignoring a signal takes its steps out of what's learned, and no others.
pub proof fn only_ignored_steps_are_dropped(machine: Monitor, step: Step) {
  claim always_happens(machine.usual.order.approved, step)
    == (always_happens(machine.whole_approvals, step) and not machine.ignores(step))
}

pub proof fn nothing_is_timed_from_an_ignored_step(machine: Monitor, step: Step, other: Step) {
  require machine.ignores(step)
  claim not machine.usual.timings.has(step)
  claim not is_ordered(machine.usual.order, step, other)
  claim if machine.usual.timings.get(other) is some(learned) {
    not learned.gate.after.has(step) and not learned.cue.after.has(step)
  }
}

pub proof fn no_fault_names_an_ignored_step(machine: Monitor, index: Size, fault: Fault) {
  require index < machine.seen.cycle_count()
  require fault.is_true_of(machine.seen.cycle(index), machine.usual)
  claim match fault {
    :missing(step) | :late(step, _) | :unexpected(step) => not machine.ignores(step)
    :early(step, predecessor) => not machine.ignores(step) and not machine.ignores(predecessor)
    :unreadable(_) | :cut_off => true
  }

  if fault is :missing(step) { only_ignored_steps_are_dropped(machine, step) }
}

// As in `every_stop_is_noticed`, but nothing is asked of the ignored signals, which may be in every
// approved cycle and go on changing.
pub proof fn no_ignored_signal_hides_a_stop(
  machine: Monitor,
  current: Cycle,
  missing: Step,
  stopped: Size,
  length: Size,
  now: Int,
) {
  require always_happens(machine.whole_approvals, missing), not machine.ignores(missing)
  require not current.times.has(missing)
  require every step, at in current.times {
    if always_happens(machine.whole_approvals, step) and not machine.ignores(step) { at <= stopped }
  }

  require every one in machine.whole_approvals { one.is_within(length) }
  require 4 * (now - stopped - 250) > 5 * length
  claim any step: Step { machine.usual.is_overdue(current, now, step) }

  prove every step: Step {
    always_happens(machine.usual.order.approved, step)
      == (always_happens(machine.whole_approvals, step) and not machine.ignores(step))
  } by {
    only_ignored_steps_are_dropped(machine, step)
  }

  every_stop_is_noticed(machine.usual, current, missing, stopped, length, now)
}
