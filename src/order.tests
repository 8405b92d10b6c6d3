import ./samples { Sketch, next_start, press_cycle, so_far, step }

fn either_way() -> Order { Order.learn([press_cycle(), press_cycle(clamped: 550)]) }

test "movements that have come in either order have no ordering" {
  (clamped, fed) = (step("clamped on"), step("fed on"))
  expect Order.learn([press_cycle()]).precedes(clamped, fed)
  expect not either_way().precedes(clamped, fed) and not either_way().precedes(fed, clamped)
  expect either_way().precedes(each(clamped, fed), step("punched on"))
}

test "one tie, or one cycle without the step, is enough to drop an ordering" {
  odd = each(press_cycle(clamped: 500), press_cycle(clamped: none))
  expect not Order.learn([press_cycle(), odd]).precedes(step("clamped on"), step("fed on"))
}

test "a step is awaited once all that precedes it has happened" {
  order = either_way()
  expect order.awaited(so_far(press_cycle(), 0)) == [step("go off")]
  expect order.awaited(so_far(press_cycle(), 100)) == [step("clamped on"), step("fed on")]
  expect order.awaited(so_far(press_cycle(), 400)) == [step("fed on")]
  expect order.awaited(so_far(press_cycle(), 500)) == [step("punched on")]
  expect order.awaited(so_far(press_cycle(), 1000)) == [next_start]
  expect order.awaited(press_cycle()).is_empty()
}

test "a step isn't awaited while a distant predecessor is missing" {
  var current = so_far(press_cycle(), 500)
  current.times.swap_remove(step("go off"))
  expect either_way().awaited(current) == [step("go off")]
}

test "with nothing approved, nothing is awaited" {
  expect Order.learn([]).awaited(so_far(press_cycle(), 0)).is_empty()
}

test "in an approved cycle, the step that really came next is awaited" (
  one: Sketch,
  others: List<Sketch>,
) {
  whole = one.cycle()
  order = Order.learn([whole] + others.map(other => other.cycle()))
  for next, _ in order.times {
    expect order.awaited(so_far(whole, whole.times[next] - 1)).has(next)
  }
}
