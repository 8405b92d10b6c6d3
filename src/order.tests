import ./samples { Layout, Sketch, cycle_of, next_start, press_cycle, so_far, stations_of, step }

fn either_way() -> Order { Order.learn([press_cycle(), press_cycle(clamped: 550)]) }

test "movements that have come in either order have no ordering" {
  (clamped, fed) = (step("clamped on"), step("fed on"))
  expect Order.learn([press_cycle()]).precedes(clamped, fed)
  expect not either_way().precedes(clamped, fed) and not either_way().precedes(fed, clamped)
  expect either_way().precedes(each(clamped, fed), step("punched on"))
}

test "one tie, or one cycle without the step, is enough to drop an ordering" {
  odd = each(press_cycle(clamped: 500), press_cycle(clamped: none))
  expect not Order.learn([press_cycle(), odd]).precedes(step("clamped on"), step("fed on"))
}

test "a step is awaited once all that precedes it has happened" {
  order = either_way()
  expect order.awaited(so_far(press_cycle(), 0)) == [step("go off")]
  expect order.awaited(so_far(press_cycle(), 100)) == [step("clamped on"), step("fed on")]
  expect order.awaited(so_far(press_cycle(), 400)) == [step("fed on")]
  expect order.awaited(so_far(press_cycle(), 500)) == [step("punched on")]
  expect order.awaited(so_far(press_cycle(), 1000)) == [next_start]
  expect order.awaited(press_cycle()).is_empty()
}

test "a step isn't awaited while a distant predecessor is missing" {
  var current = so_far(press_cycle(), 500)
  current.times.swap_remove(step("go off"))
  expect either_way().awaited(current) == [step("go off")]
}

test "with nothing approved, nothing is awaited" {
  expect Order.learn([]).awaited(so_far(press_cycle(), 0)).is_empty()
}

test "in an approved cycle, the step that really came next is awaited" (
  one: Sketch,
  others: List<Sketch>,
) {
  whole = one.cycle()
  order = Order.learn([whole] + others.map(other => other.cycle()))
  for next, _ in order.times {
    expect order.awaited(so_far(whole, whole.times[next] - 1)).has(next)
  }
}

fn orders_a_before_b(cycles: [Str]) -> Bool {
  approved = cycles.map(lines => cycle_of("0 go on; {lines}"))
  Order.learn(approved, stations_of("one: a; other: b; third: c"))
    .precedes(step("a on"), step("b on"))
}

test "two stations are ordered only by the same shared step, strictly between them in every cycle" {
  by_x = "1 a on; 2 x on; 3 b on; 4 y on"
  expect orders_a_before_b([by_x, "1 a on; 2 y on; 3 x on; 4 b on"])
  expect orders_a_before_b([by_x, "1 a on; 2 y on; 3 b on; 4 x on"]) == false
  expect orders_a_before_b([by_x, "1 a on; 3 b on"]) == false
  expect orders_a_before_b([by_x, "1 a on; {each(1, 3)} x on; 3 b on"]) == false
  expect orders_a_before_b(["1 a on; 2 c on; 3 b on"]) == false

  // The first shared step after a isn't always before b, but the second is.
  expect orders_a_before_b(["1 a on; 2 x on; 3 y on; 4 b on", "1 a on; 2 y on; 3 b on; 4 x on"])
}

test "with any stations, the order is the model's" (
  one: Sketch,
  others: List<Sketch>,
  layout: Layout,
) {
  approved = [one.cycle()] + others.first_items(each(0, 1, 9)).map(other => other.cycle())
  order = Order.learn(approved, layout.stations())
  for first, _ in approved[0].times {
    for second, _ in approved[0].times {
      expect order.precedes(first, second) == layout.precedes(approved, first, second)
    }
  }
}
