// The normal cycle, which is all that's learned from the approved ones, and what it makes overdue.
import ./cycle { Cycle, Step }
import ./order { Order, comes_next }
import ./timing { Timing }

pub type Normal {
  pub readonly order: Order,
  pub readonly timings: Map<Step, Timing>,  // of the steps that every approved cycle has
  pub readonly allowed: Set<Step>,          // the steps that any of them has
}
  claim every step: Step { @timings.has(step) == @order.times.has(step) }
  claim every step, learned in @timings {
    learned.gate.is_measured_in(@order.approved, step)
      and learned.cue.is_measured_in(@order.approved, step)
  }
  claim every step, learned in @timings { learned.follows_order(@order.approved, step) }

pub fn Normal.learn(take approved: List<Cycle>) -> Normal {
  claim identical(result.order.approved, approved)

  known = Order.learn(approved)
  var timings = Map<Step, Timing>()
  for step, _ in known.times { timings[step] = Timing.learn(known, step) }

  var allowed = Set<Step>()
  for one in known.approved { allowed.extend(one.times.keys()) }
  Normal { order: known, timings, allowed }
}

// Each step with its median time, in order. Medians keep every learned ordering.
pub fn Normal.schedule(self) -> List<(Int, Step)> {
  claim every step: Step {
    @timings.has(step) == any listed in result { listed.1 == step }
  }

  @order.times
    .map((step, row) => (Int(row.sorted()[row.size / 2]), copy step))
    .sorted_by(((at, _)) => at)
}

// The steps to blame when the current cycle has run for `now` milliseconds.
pub fn Normal.overdue(self, current: Cycle, now: Int) -> List<Step> {
  claim every step in result { comes_next(@order.approved, current, step) }
  claim every step, learned in @timings {
    result.has(step)
      == (comes_next(@order.approved, current, step) and now > learned.deadline(current))
  }

  @order.awaited(current).filter(step => now > @timings[step].deadline(current))
}

pub proof fn approved_cycles_are_on_time(usual: Normal, index: Size, step: Step) {
  require index < usual.order.approved.size, usual.timings.has(step)

  spec one = usual.order.approved[index]
  claim one.times[step] <= usual.timings[step].deadline(one)
}
