// What has to be known before a cycle is approved, or its approval is withdrawn. The reference
// outlasts this run's `--ignore`, so these deal in whole cycles.
import ./cycle { Cycle, Step }
import ./fault { Fault, faults_of }
import ./monitor { Monitor, only_ignored_steps_are_dropped }
import ./order { always_happens }

// The faults that would count as normal if this cycle were approved. Its ignored signals have none.
pub fn excused_by(whole: Cycle, machine: Monitor) -> List<Fault> {
  faults_of(machine.seen.ignored.strip(whole), machine.usual)
}

// The steps that would no longer be awaited if this cycle were approved. Ignored steps count too,
// and come last.
pub fn lost_by(whole: Cycle, machine: Monitor) -> List<Step> {
  claim every step: Step {
    result.has(step)
      == (always_happens(machine.whole_approvals, step) and not whole.times.has(step))
  } by {
    // So each step of every whole cycle is either learned or ignored, and is in one of the lists.
    only_ignored_steps_are_dropped(machine, step)
  }

  machine.usual.absent_from(whole) + ignored_lost_by(whole, machine)
}

fn ignored_lost_by(whole: Cycle, machine: Monitor) -> List<Step> {
  claim every step: Step {
    result.has(step)
      == (machine.ignores(step)
        and always_happens(machine.whole_approvals, step)
        and not whole.times.has(step))
  }

  first = machine.whole_approvals.first() else return []
  first.times.keys().filter(step => {
    machine.seen.ignored.has(step.change.signal)
      and not whole.times.has(step)
      and machine.whole_approvals.all(one => one.times.has(step))
  })
}

// The reference's own copy of the log's cycle at `index`, if that's approved. If another log had
// that cycle too, their ignored signals may differ.
pub fn saved_copy(index: Size, machine: Monitor) -> Cycle? {
  (whole, judged) = (machine.seen.whole_cycle(index), machine.cycle(index))
  at = machine.whole_approvals.find_where(one => one.is_same_as(whole))
    else machine.usual.order.approved.find_where(one => one.is_same_as(judged))

  machine.whole_approvals[try at]
}
