// Learns how long each step follows its predecessors by.
import ./cycle { Cycle, Step }
import ./order { Order, are_direct_predecessors, are_in_different_stations, is_ordered }

// A step may take a quarter longer than it ever has, and this many milliseconds more.
const margin = 250

// How long a step came after the last of some others, in the approved cycles. If `after` is empty,
// it's counted from the cycle's start.
pub data Lag { after: List<Step>, shortest: Int, usual: Int, longest: Int }

// `gate` is counted from the step's direct predecessors, which have no step between them and it.
// But one of those may belong to another part of the machine, and only happen to come first. So
// `cue` is counted from what the step follows most steadily, which is the likely cause: for a
// cylinder's end switch, its valve. Neither is ever counted from another station's step.
pub data Timing { gate: Lag, cue: Lag }

pub fn Timing.learn(known: Order, step: Step) -> Timing {
  require known.times.has(step)
  claim result.follows_order(known, step) and result.keeps_to_station(known, step)
  claim result.gate.is_measured_in(known.approved, step)
  claim result.cue.is_measured_in(known.approved, step)

  earlier = predecessors(known, step)
  gate = Lag.measure(known.approved, step, direct_predecessors(known, step, earlier))
  steadiest = steadiest_predecessor(known, step, earlier) else return Timing { gate, cue: gate }

  single = Lag.measure(known.approved, step, [known.times.key_at(steadiest)])
  count = known.approved.size
  is_steadier =
    doubt(single.shortest, single.longest, count) <= doubt(gate.shortest, gate.longest, count)
  Timing { gate, cue: if is_steadier { single } else { gate } }
}

// The step is late after this time in the cycle. It has to be late by both measures, so that it
// isn't blamed when one predecessor was slow, or another was quick.
pub fn Timing.deadline(self, current: Cycle) -> Int {
  max(@gate.deadline(current), @cue.deadline(current))
}

pub spec fn Timing.follows_order(self, known: Order, step: Step) -> Bool {
  are_direct_predecessors(known, @gate.after, step)
    and (every earlier in @cue.after { is_ordered(known, earlier, step) })
    and @cue.after.is_empty() == @gate.after.is_empty()
}

pub spec fn Timing.keeps_to_station(self, known: Order, step: Step) -> Bool {
  every earlier in @gate.after + @cue.after {
    not are_in_different_stations(known.stations, earlier, step)
  }
}

// How long the step came after the last of `after`, in this cycle.
pub spec fn Lag.taken_in(self, one: Cycle, step: Step) -> Int {
  (one.times.get(step) else 0) - one.last_time_of(@after)
}

// The range has every approved cycle's lag, and is no wider than that takes.
pub spec fn Lag.is_measured_in(self, approved: [Cycle], step: Step) -> Bool {
  (every one in approved { @shortest <= @taken_in(one, step) <= @longest })
    and (any one in approved { @taken_in(one, step) == @shortest })
    and (any one in approved { @taken_in(one, step) == @usual })
    and (any one in approved { @taken_in(one, step) == @longest })
}

// The step has been awaited for a quarter longer than in any approved cycle, and 250 ms more.
pub spec fn Lag.is_exceeded(self, approved: [Cycle], step: Step, current: Cycle, now: Int) -> Bool {
  every one in approved {
    4 * (now - current.last_time_of(@after) - 250) > 5 * @taken_in(one, step)
  }
}

pub proof fn deadline_is_as_stated(
  learned: Timing,
  known: Order,
  step: Step,
  current: Cycle,
  now: Int,
) {
  require learned.follows_order(known, step)
  require learned.gate.is_measured_in(known.approved, step)
  require learned.cue.is_measured_in(known.approved, step)
  claim (now > learned.deadline(current))
    == (learned.gate.is_exceeded(known.approved, step, current, now)
      and learned.cue.is_exceeded(known.approved, step, current, now))
}

fn Lag.deadline(self, current: Cycle) -> Int {
  current.last_time_of(@after) + @longest + max(@longest, 0) / 4 + margin
}

fn Lag.measure(approved: [Cycle], step: Step, take after: List<Step>) -> Lag {
  require approved.size > 0, approved.all(one => one.times.has(step))
  claim result.after == after and result.is_measured_in(approved, step)

  lags = approved.map(one => one.times[step] - one.last_time_of(after)).sorted()
  Lag { after, shortest: lags[0], usual: lags[lags.size / 2], longest: lags[lags.size - 1] }
}

// Returns positions in `known.times`, the latest first. Another station's steps are left out, since
// each of those that precedes this one does so through a shared step, which stands for it.
fn predecessors(known: Order, step: Step) -> List<Int> {
  claim every position: Int {
    result.has(position) == is_near_before(known, position, step)
  }

  own = known.times.position(step) else panic("the step is learned")
  var positions = List<Int>()
  for position in reverse 0..known.times.size {
    invariant every other: Int {
      positions.has(other) == (other >= position and is_near_before(known, other, step))
    }

    if not known.are_apart_at(position, own) and known.precedes_at(position, own) {
      positions.push(position)
    }
  }

  positions
}

spec fn is_near_before(known: Order, position: Int, step: Step) -> Bool {
  is_before(known, position, step)
    and not are_in_different_stations(known.stations, known.times.key_at(position), step)
}

spec fn is_before(known: Order, position: Int, step: Step) -> Bool {
  0 <= position < known.times.size and is_ordered(known, known.times.key_at(position), step)
}

spec fn leads_to(known: Order, first: Int, second: Int) -> Bool {
  0 <= second < known.times.size and is_before(known, first, known.times.key_at(second))
}

// Keeps the positions that precede none of the others.
fn last_of(known: Order, positions: [Int]) -> List<Int> {
  proved require every position in positions { 0 <= position < known.times.size }
  claim every kept in result { positions.has(kept) }
  claim every kept in result {
    every other in result { not leads_to(known, kept, other) }
  }

  claim every position in positions {
    any kept in result { kept == position or leads_to(known, position, kept) }
  }

  var last = List<Int>()
  for index, position in positions {
    invariant every kept in last { positions.has(kept) }
    invariant every kept in last {
      every other in last { not leads_to(known, kept, other) }
    }

    // A position is only dropped for a later one, which then stands for it.
    invariant every done in positions[..index] {
      any kept in last { kept == done or leads_to(known, done, kept) }
    }

    if last.any(other => known.precedes_at(position, other)) { continue }
    last.retain(other => not known.precedes_at(other, position))
    last.push(position)
  }

  last
}

fn direct_predecessors(known: Order, step: Step, earlier: [Int]) -> List<Step> {
  proved require every position: Int {
    earlier.has(position) == is_near_before(known, position, step)
  }

  claim are_direct_predecessors(known, result, step)
  claim every listed in result { not are_in_different_stations(known.stations, listed, step) }

  last = last_of(known, earlier)
  direct = last.reversed().map(position => copy known.times.key_at(position))

  prove every first: Step {
    if is_ordered(known, first, step) {
      any listed in direct { listed == first or is_ordered(known, first, listed) }
    }
  } by {
    is_reached_through_near(known, first, step)
  }

  direct
}

// A predecessor in another station comes before a shared one.
proof fn is_reached_through_near(known: Order, first: Step, step: Step) {
  require is_ordered(known, first, step)
  claim any position in 0..known.times.size {
    is_near_before(known, position, step)
      and (known.times.key_at(position) == first
        or is_ordered(known, first, known.times.key_at(position)))
  }
}

// Outputs that switch together can't be told apart by their times, so the names decide a tie.
fn steadiest_predecessor(known: Order, step: Step, earlier: [Int]) -> Int? {
  claim if result is some(position) { earlier.has(position) } else { earlier.is_empty() }

  row = known.times[step]
  earlier.min_by(position => {
    var shortest = Int.max_value(), longest = 0
    for at, time in known.times.value_at(position) {
      shortest = min(shortest, row[at] - time)
      longest = max(longest, row[at] - time)
    }

    likeness = shared_prefix_size(known.times.key_at(position).change.signal, step.change.signal)
    (doubt(shortest, longest, row.size), shortest, -likeness)
  })
}

// How poor a cue is, which is mostly how much its lag varies. Over a few cycles, a distant step may
// be steady by chance, so distance counts too, but less with each cycle.
fn doubt(shortest: Int, longest: Int, cycle_count: Size) -> Int {
  longest - shortest + shortest / (cycle_count * cycle_count)
}

fn shared_prefix_size(a: Str, b: Str) -> Size {
  var size = 0
  while size < a.size and size < b.size and a[size] == b[size] { size += 1 }
  size
}
