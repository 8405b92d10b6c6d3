// Why looking only at a step's nearest predecessors finds every broken ordering.
part of fault

// Each of these steps came in time, or is among the gaps.
spec fn is_searched(judged: Cycle, steps: [Step], at: Int, gaps: Set<Step>) -> Bool {
  every step in steps {
    if judged.times.has(step) { came_by(judged, step, at) } else { gaps.has(step) }
  }
}

spec fn is_timely_between(
  judged: Cycle,
  known: Order,
  first: Step,
  between: Step,
  last: Step,
  at: Int,
) -> Bool {
  is_ordered(known, first, between)
    and is_ordered(known, between, last)
    and came_by(judged, between, at)
}

spec fn has_timely_step_between(
  judged: Cycle,
  known: Order,
  first: Step,
  last: Step,
  at: Int,
) -> Bool {
  any between in judged.times.keys() { is_timely_between(judged, known, first, between, last, at) }
}

// If the step overtook a predecessor, then so did another step between the two.
spec fn is_answered_for(judged: Cycle, known: Order, step: Step, at: Int) -> Bool {
  every earlier: Step {
    if is_ordered(known, earlier, step) and came_after(judged, earlier, at) {
      has_timely_step_between(judged, known, earlier, step, at)
    }
  }
}

proof fn search_is_complete(
  judged: Cycle,
  usual: Normal,
  earlier: Step,
  step: Step,
  at: Int,
  gaps: Set<Step>,
) {
  require is_ordered(usual.order, earlier, step), came_after(judged, earlier, at)
  require is_searched(judged, usual.timings[step].gate.after, at, gaps)
  require every gap in gaps {
    usual.timings.has(gap) and is_searched(judged, usual.timings[gap].gate.after, at, gaps)
  }

  claim has_timely_step_between(judged, usual.order, earlier, step, at)
  decreases usual.order.approved[0].times[step]

  if usual.timings[step].gate.after.first_where(direct => {
    is_ordered(usual.order, earlier, direct)
  }) is some(direct) {
    if judged.times.has(direct) {
      prove is_timely_between(judged, usual.order, earlier, direct, step, at)
    } else {
      search_is_complete(judged, usual, earlier, direct, at, gaps)
    }
  }
}

proof fn broken_ordering_is_named(
  judged: Cycle,
  usual: Normal,
  faults: [Fault],
  step: Step,
  predecessor: Step,
) {
  require is_out_of_order(judged, usual.order, step, predecessor)
  require every other, at in judged.times {
    (any fault in faults { fault is :early(named, _) and named == other })
      or is_answered_for(judged, usual.order, other, at)
  }

  claim names_early_step(faults, usual.order, step)
  decreases usual.order.approved[0].times[step]

  if judged.times.keys().first_where(between => {
    is_timely_between(judged, usual.order, predecessor, between, step, judged.times[step])
  }) is some(between) {
    broken_ordering_is_named(judged, usual, faults, between, predecessor)
  }
}
