// Learns which steps always precede which, and says what a cycle is waiting for.
import ./cycle { Cycle, Step }
import ./log { Millis }
import ./stations { Station, Stations }

// The rules, as the spec words them. The claims below hold the code to these.

pub spec fn always_happens(approved: [Cycle], step: Step) -> Bool {
  approved.size > 0 and every one in approved { one.times.has(step) }
}

pub spec fn always_precedes(approved: [Cycle], first: Step, second: Step) -> Bool {
  approved.size > 0 and every one in approved {
    one.times.has(first) and one.times.has(second) and one.times[first] < one.times[second]
  }
}

// Without stations, every step is shared.
pub spec fn station_of(stations: Stations?, step: Step) -> Station? {
  if stations is some(given) { given.of_step(step) } else { none }
}

pub spec fn are_in_different_stations(stations: Stations?, first: Step, second: Step) -> Bool {
  station_of(stations, first) is some(one)
    and station_of(stations, second) is some(other)
    and one != other
}

pub spec fn is_shared_between(known: Order, first: Step, between: Step, second: Step) -> Bool {
  station_of(known.stations, between) is none
    and always_precedes(known.approved, first, between)
    and always_precedes(known.approved, between, second)
}

// This is the learned order. Stations run independently, so that one's step always came before
// another's is taken for chance, unless a shared step came between them.
pub spec fn is_ordered(known: Order, first: Step, second: Step) -> Bool {
  always_precedes(known.approved, first, second)
    and if are_in_different_stations(known.stations, first, second) {
      any between: Step { is_shared_between(known, first, between, second) }
    }
}

pub spec fn comes_next(known: Order, current: Cycle, step: Step) -> Bool {
  always_happens(known.approved, step) and not current.times.has(step) and every earlier: Step {
    if is_ordered(known, earlier, step) { current.times.has(earlier) }
  }
}

// A list that stands for all of a step's predecessors: each one is in it or precedes one that is,
// and none is both.
pub spec fn are_direct_predecessors(known: Order, direct: [Step], step: Step) -> Bool {
  (every listed in direct { is_ordered(known, listed, step) })
    and (every earlier: Step {
      if is_ordered(known, earlier, step) {
        direct.has(earlier) != any listed in direct { is_ordered(known, earlier, listed) }
      }
    })
}

// There may be an ordering for each pair of steps, so they aren't listed. `times` has a row for
// each step that always happens, with its time in each approved cycle, and two rows are compared.
pub type Order {
  pub readonly approved: List<Cycle>,
  pub readonly stations: Stations?,
  pub readonly times: Map<Step, List<Millis>>,
  // These have an item for each row: its step's station, and for a station's step, the positions
  // of the first shared steps after it. Only those need be tried between it and another station's.
  homes: List<Station?>,
  handovers: List<List<Int>>,
}
  claim every step: Step { @times.has(step) == always_happens(@approved, step) }
  claim every step, row in @times { is_row_of(@approved, step, row) }
  claim @homes.size == @times.size
    and every at in 0..@times.size { @homes[at] == station_of(@stations, @times.key_at(at)) }
  claim @handovers.size == @times.size and every at in 0..@times.size {
    if @homes.get(at) is some(some(_)) { leads_to_all_shared(@times, @homes, at, @handovers[at]) }
  }

spec fn is_row_of(approved: [Cycle], step: Step, row: [Millis]) -> Bool {
  row.size == approved.size and every at in 0..row.size { approved[at].times.get(step) == row[at] }
}

spec fn is_earlier_row(times: Map<Step, List<Millis>>, first: Int, second: Int) -> Bool {
  0 <= first < times.size
    and 0 <= second < times.size
    and times.value_at(first).size == times.value_at(second).size
    and every at in 0..times.value_at(first).size {
      times.value_at(first)[at] < times.value_at(second)[at]
    }
}

spec fn is_shared_after(
  times: Map<Step, List<Millis>>,
  homes: [Station?],
  from: Int,
  position: Int,
) -> Bool {
  homes.get(position) is some(none) and is_earlier_row(times, from, position)
}

// `listed` has the positions of shared steps that come after `from`, and every other such step
// comes after one of them.
spec fn leads_to_all_shared(
  times: Map<Step, List<Millis>>,
  homes: [Station?],
  from: Int,
  listed: [Int],
) -> Bool {
  (every position in listed { is_shared_after(times, homes, from, position) })
    and every position in 0..times.size {
      if is_shared_after(times, homes, from, position) {
        any kept in listed { kept == position or is_earlier_row(times, kept, position) }
      }
    }
}

pub fn Order.learn(take approved: List<Cycle>, take stations: Stations? = none) -> Order {
  claim identical(result.approved, approved) and identical(result.stations, stations)

  var times = Map<Step, List<Millis>>()
  if approved.size > 0 {
    for step, _ in approved[0].times {
      if row_of(approved, step) is some(row) { times[step] = row }
    }
  }

  homes = times.keys().map(step => (try stations).of_step(step))
  handovers = List.filled_by(times.size, at => {
    if homes[at] is none { List<Int>() } else { first_shared_after(times, homes, at) }
  })

  Order { approved, stations, times, homes, handovers }
}

// The rows are in the order of the first approved cycle, so few are kept.
fn first_shared_after(times: Map<Step, List<Millis>>, homes: [Station?], from: Int) -> List<Int> {
  require homes.size == times.size
  claim leads_to_all_shared(times, homes, from, result)

  var first = List<Int>()
  for position, home in homes {
    if home is none
        and is_always_earlier(times.value_at(from), times.value_at(position))
        and not first.any(
          kept => is_always_earlier(times.value_at(kept), times.value_at(position))
        ) {
      first.push(position)
    }
  }

  first
}

fn row_of(approved: [Cycle], step: Step) -> List<Millis>? {
  claim (result is not none) == every one in approved { one.times.has(step) }
  claim if result is some(row) { is_row_of(approved, step, row) }

  var row = List<Millis>()
  for one in approved { row.push(try one.times.get(step)) }
  row
}

// Whether the step with the first row precedes the step with the second.
fn is_always_earlier(first: [Millis], second: [Millis]) -> Bool {
  require first.size == second.size
  claim result == every at in 0..first.size { first[at] < second[at] }

  for at, time in first {
    if time >= second[at] { return false }
  }

  true
}

pub fn Order.precedes(self, first: Step, second: Step) -> Bool {
  claim result == is_ordered(self, first, second)

  first_position = @times.position(first) else return false
  second_position = @times.position(second) else return false
  @precedes_at(first_position, second_position)
}

// The same by positions in `times`, which saves looking the steps up.
pub fn Order.precedes_at(self, first: Int, second: Int) -> Bool {
  require 0 <= first < @times.size, 0 <= second < @times.size
  claim result == is_ordered(self, @times.key_at(first), @times.key_at(second))

  later = @times.value_at(second)
  if @are_apart_at(first, second) {
    @handovers[first].any(between => is_always_earlier(@times.value_at(between), later))
  } else {
    is_always_earlier(@times.value_at(first), later)
  }
}

pub fn Order.are_apart_at(self, first: Int, second: Int) -> Bool {
  require 0 <= first < @times.size, 0 <= second < @times.size
  claim result == are_in_different_stations(@stations, @times.key_at(first), @times.key_at(second))

  @homes[first] is some(one) and @homes[second] is some(other) and one != other
}

// The steps that could happen next.
pub fn Order.awaited(self, current: Cycle) -> List<Step> {
  claim every step: Step { result.has(step) == comes_next(self, current, step) }

  missing = @missing(current)
  missing.filter(step => not @waits_for_any(step, missing))
}

pub fn Order.missing(self, current: Cycle) -> List<Step> {
  claim every step: Step {
    result.has(step) == (always_happens(@approved, step) and not current.times.has(step))
  }

  @times.keys().filter(step => not current.times.has(step))
}

// Keeps the learned steps that belong to this station, or with none, those that are shared.
pub fn Order.steps_in(self, station: Station?, steps: [Step]) -> List<Step> {
  claim every step: Step {
    result.has(step)
      == (steps.has(step)
        and always_happens(@approved, step)
        and station_of(@stations, step) == station)
  }

  steps.filter(step => @times.position(step) is some(row) and @homes[row] == station)
}

fn Order.waits_for_any(self, step: Step, others: [Step]) -> Bool {
  claim result == any other in others { is_ordered(self, other, step) }

  others.any(other => @precedes(other, step))
}

// The orderings never form a circle in which each missing step is excused by another.
pub proof fn something_is_awaited(order: Order, current: Cycle, missing: Step) {
  require always_happens(order.approved, missing), not current.times.has(missing)
  claim any step: Step { comes_next(order, current, step) }
  decreases order.approved[0].times[missing]

  if order.times.keys().first_where(step => {
    is_ordered(order, step, missing) and not current.times.has(step)
  }) is some(earlier) {
    something_is_awaited(order, current, earlier)
  } else {
    // Going back through missing predecessors ends at a step that has none.
    prove comes_next(order, current, missing)
  }
}

pub proof fn precedence_is_transitive(known: Order, first: Step, second: Step, third: Step) {
  about is_ordered(known, first, second), is_ordered(known, second, third)

  require is_ordered(known, first, second), is_ordered(known, second, third)

  claim is_ordered(known, first, third)
}

// However the signals are divided, nothing is learned that an approved cycle goes against. Without
// stations, nothing that always held is left out.
pub proof fn stations_only_drop_orderings(known: Order, first: Step, second: Step) {
  claim if known.precedes(first, second) {
    every one in known.approved { one.times[first] < one.times[second] }
  }

  claim if known.stations is none {
    known.precedes(first, second) == always_precedes(known.approved, first, second)
  }
}
