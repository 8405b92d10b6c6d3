// Learns which steps always precede which, and says what a cycle is waiting for.
import ./cycle { Cycle, Step }
import ./log { Millis }

// The rules, as the spec words them. The claims below hold the code to these.

pub spec fn always_happens(approved: [Cycle], step: Step) -> Bool {
  approved.size > 0 and every one in approved { one.times.has(step) }
}

pub spec fn always_precedes(approved: [Cycle], first: Step, second: Step) -> Bool {
  approved.size > 0 and every one in approved {
    one.times.has(first) and one.times.has(second) and one.times[first] < one.times[second]
  }
}

pub spec fn comes_next(approved: [Cycle], current: Cycle, step: Step) -> Bool {
  always_happens(approved, step) and not current.times.has(step) and every earlier: Step {
    if always_precedes(approved, earlier, step) { current.times.has(earlier) }
  }
}

// A list that stands for all of a step's predecessors: each one is in it or precedes one that is,
// and none is both.
pub spec fn are_direct_predecessors(approved: [Cycle], direct: [Step], step: Step) -> Bool {
  (every listed in direct { always_precedes(approved, listed, step) })
    and (every earlier: Step {
      if always_precedes(approved, earlier, step) {
        direct.has(earlier) != any listed in direct { always_precedes(approved, earlier, listed) }
      }
    })
}

// There may be an ordering for each pair of steps, so they aren't listed. `times` has a row for
// each step that always happens, with its time in each approved cycle, and two rows are compared.
pub type Order { pub readonly approved: List<Cycle>, pub readonly times: Map<Step, List<Millis>> }
  claim every step: Step { @times.has(step) == always_happens(@approved, step) }
  claim every step, row in @times { is_row_of(@approved, step, row) }

spec fn is_row_of(approved: [Cycle], step: Step, row: [Millis]) -> Bool {
  row.size == approved.size and every at in 0..row.size { approved[at].times.get(step) == row[at] }
}

pub fn Order.learn(take approved: List<Cycle>) -> Order {
  claim identical(result.approved, approved)

  var times = Map<Step, List<Millis>>()
  if approved.size > 0 {
    for step, _ in approved[0].times {
      if row_of(approved, step) is some(row) { times[step] = row }
    }
  }

  Order { approved, times }
}

fn row_of(approved: [Cycle], step: Step) -> List<Millis>? {
  claim (result is not none) == every one in approved { one.times.has(step) }
  claim if result is some(row) { is_row_of(approved, step, row) }

  var row = List<Millis>()
  for one in approved { row.push(try one.times.get(step)) }
  row
}

// Whether the step with the first row precedes the step with the second.
fn is_always_earlier(first: [Millis], second: [Millis]) -> Bool {
  require first.size == second.size
  claim result == every at in 0..first.size { first[at] < second[at] }

  for at, time in first {
    if time >= second[at] { return false }
  }

  true
}

pub fn Order.precedes(self, first: Step, second: Step) -> Bool {
  claim result == always_precedes(@approved, first, second)

  first_row = @times.get(first) else return false
  second_row = @times.get(second) else return false
  is_always_earlier(first_row, second_row)
}

// The same by positions in `times`, which saves looking the steps up.
pub fn Order.precedes_at(self, first: Int, second: Int) -> Bool {
  require 0 <= first < @times.size, 0 <= second < @times.size
  claim result == always_precedes(@approved, @times.key_at(first), @times.key_at(second))

  is_always_earlier(@times.value_at(first), @times.value_at(second))
}

// The steps that could happen next.
pub fn Order.awaited(self, current: Cycle) -> List<Step> {
  claim every step: Step { result.has(step) == comes_next(@approved, current, step) }

  missing = @missing(current)
  missing.filter(step => not @waits_for_any(step, missing))
}

fn Order.missing(self, current: Cycle) -> List<Step> {
  claim every step: Step {
    result.has(step) == (always_happens(@approved, step) and not current.times.has(step))
  }

  @times.keys().filter(step => not current.times.has(step))
}

fn Order.waits_for_any(self, step: Step, others: [Step]) -> Bool {
  claim result == any other in others { always_precedes(@approved, other, step) }

  others.any(other => @precedes(other, step))
}

// The orderings never form a circle in which each missing step is excused by another.
pub proof fn something_is_awaited(order: Order, current: Cycle, missing: Step) {
  require always_happens(order.approved, missing), not current.times.has(missing)
  claim any step: Step { comes_next(order.approved, current, step) }
  decreases order.approved[0].times[missing]

  if order.times.keys().first_where(step => {
    always_precedes(order.approved, step, missing) and not current.times.has(step)
  }) is some(earlier) {
    something_is_awaited(order, current, earlier)
  } else {
    // Going back through missing predecessors ends at a step that has none.
    prove comes_next(order.approved, current, missing)
  }
}

pub proof fn precedence_is_transitive(approved: [Cycle], first: Step, second: Step, third: Step) {
  about always_precedes(approved, first, second), always_precedes(approved, second, third)

  require always_precedes(approved, first, second), always_precedes(approved, second, third)

  claim always_precedes(approved, first, third)
}
