// The normal cycle, which is all that's learned from the approved ones, and what it makes overdue.
import ./cycle { Cycle, Step }
import ./order { Order, always_happens, comes_next, something_is_awaited }
import ./stations { Stations }
import ./timing { Timing, deadline_is_as_stated }

pub type Normal {
  pub readonly order: Order,
  pub readonly timings: Map<Step, Timing>,  // of the steps that every approved cycle has
  pub readonly allowed: Set<Step>,          // the steps that any of them has
  pub readonly always_on: Set<Text>,        // the signals that are on throughout all of them
}
  claim every step: Step { @timings.has(step) == @order.times.has(step) }
  claim every step, learned in @timings {
    learned.gate.is_measured_in(@order.approved, step)
      and learned.cue.is_measured_in(@order.approved, step)
  }
  claim every step: Step {
    @allowed.has(step) == any one in @order.approved { one.times.has(step) }
  }
  claim every step, learned in @timings { learned.follows_order(@order, step) }
  claim every step, learned in @timings { learned.keeps_to_station(@order, step) }
  claim every signal: Text {
    @always_on.has(signal) == is_on_throughout(@order.approved, signal)
  }

pub spec fn is_on_throughout(approved: [Cycle], signal: Text) -> Bool {
  approved.size > 0 and every one in approved {
    one.on_at_start.has(signal) and every step, _ in one.times { step.change.signal != signal }
  }
}

pub fn Normal.learn(take approved: List<Cycle>, take stations: Stations? = none) -> Normal {
  claim identical(result.order.approved, approved) and identical(result.order.stations, stations)

  known = Order.learn(approved, stations)
  var timings = Map<Step, Timing>()
  for step, _ in known.times { timings[step] = Timing.learn(known, step) }

  var allowed = Set<Step>()
  for one in known.approved { allowed.extend(one.times.keys()) }
  always_on = signals_on_throughout(known.approved, allowed)
  Normal { order: known, timings, allowed, always_on }
}

fn signals_on_throughout(approved: [Cycle], allowed: Set<Step>) -> Set<Text> {
  proved require every step: Step {
    allowed.has(step) == any one in approved { one.times.has(step) }
  }

  claim every signal: Text { result.has(signal) == is_on_throughout(approved, signal) }

  first = approved.first() else return Set()
  moved = Set.of(allowed.map(step => copy step.change.signal))
  var signals = Set.of(first.on_at_start).difference(moved)
  for index, one in approved {
    invariant every signal: Text {
      signals.has(signal)
        == (first.on_at_start.has(signal)
          and not moved.has(signal)
          and every done in 0..index { approved[done].on_at_start.has(signal) })
    }

    signals = signals.intersection(Set.of(one.on_at_start))
  }

  signals
}

// Each step with its median time, in order. Medians keep every learned ordering.
pub fn Normal.schedule(self) -> List<(Int, Step)> {
  claim every step: Step {
    @timings.has(step) == any listed in result { listed.1 == step }
  }

  @order.times
    .map((step, row) => (Int(row.sorted()[row.size / 2]), copy step))
    .sorted_by(((at, _)) => at)
}

// The steps of every approved cycle that this one lacks, in the schedule's order.
pub fn Normal.absent_from(self, one: Cycle) -> List<Step> {
  claim every step: Step {
    result.has(step) == (always_happens(@order.approved, step) and not one.times.has(step))
  }

  @schedule().map(((_, step)) => copy step).filter(step => not one.times.has(step))
}

pub spec fn Normal.is_overdue(self, current: Cycle, now: Int, step: Step) -> Bool {
  comes_next(@order, current, step) and @is_past_deadline(current, now, step)
}

pub spec fn Normal.is_past_deadline(self, current: Cycle, now: Int, step: Step) -> Bool {
  @timings.get(step) is some(learned)
    and learned.gate.is_exceeded(@order.approved, step, current, now)
    and learned.cue.is_exceeded(@order.approved, step, current, now)
}

// The steps to blame when the current cycle has run for `now` milliseconds.
pub fn Normal.overdue(self, current: Cycle, now: Int) -> List<Step> {
  claim every step, learned in @timings {
    result.has(step) == (comes_next(@order, current, step) and now > learned.deadline(current))
  }

  claim every step: Step { result.has(step) == @is_overdue(current, now, step) }

  // This ties the deadline that the code works out to the rule in `is_overdue`.
  prove every step, learned in @timings {
    if comes_next(@order, current, step) {
      (now > learned.deadline(current)) == @is_overdue(current, now, step)
    }
  } by {
    deadline_is_as_stated(learned, @order, step, current, now)
  }

  @order.awaited(current).filter(step => now > @timings[step].deadline(current))
}

pub proof fn approved_cycles_are_on_time(usual: Normal, index: Size, step: Step) {
  require index < usual.order.approved.size, usual.timings.has(step)

  spec one = usual.order.approved[index]
  claim one.times[step] <= usual.timings[step].deadline(one)
}

pub proof fn approved_cycles_never_stall(
  usual: Normal,
  index: Size,
  current: Cycle,
  now: Int,
  step: Step,
) {
  require index < usual.order.approved.size
  require current.is_moment_of(usual.order.approved[index], now)
  claim not usual.is_overdue(current, now, step)
}

// If the machine stops short at `stopped`, and no approved cycle is longer than `length`, something
// is overdue by the time that a quarter more than that, and 250 ms, have passed. Changes that
// aren't in every approved cycle, such as an alarm lamp's, may go on.
pub proof fn every_stop_is_noticed(
  usual: Normal,
  current: Cycle,
  missing: Step,
  stopped: Size,
  length: Size,
  now: Int,
) {
  require always_happens(usual.order.approved, missing), not current.times.has(missing)
  require every step, at in current.times {
    if always_happens(usual.order.approved, step) { at <= stopped }
  }

  require every one in usual.order.approved { one.is_within(length) }
  require 4 * (now - stopped - 250) > 5 * length
  claim any step: Step { usual.is_overdue(current, now, step) }

  something_is_awaited(usual.order, current, missing)
  if usual.timings.keys().first_where(step => { comes_next(usual.order, current, step) })
      is some(next) {
    prove current.last_time_of(usual.timings[next].gate.after) <= stopped
    prove current.last_time_of(usual.timings[next].cue.after) <= stopped
    prove usual.is_overdue(current, now, next)
  }
}
