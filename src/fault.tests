import ./samples { Sketch, cycle_of, press_cycle, so_far, step }

fn described(judged: Cycle) -> List<Text> {
  usual = Normal.learn([press_cycle(), press_cycle(clamped: 600, punched: 1100)])
  faults_of(judged, usual).map(fault => "{fault}")
}

test "independent movements may come in either order" {
  expect described(press_cycle(clamped: each(300, 500, 700), fed: each(450, 650))).is_empty()
}

test "a broken ordering is a fault, but a tie isn't" {
  expect described(press_cycle(punched: 450)) == ["punched on came before fed on"]
  expect described(so_far(press_cycle(punched: 450), 500)) == ["punched on came before fed on"]
  expect described(press_cycle(punched: 500)).is_empty()
}

test "a step that goes ahead in a stall isn't faulted for what hasn't come" {
  expect described(so_far(press_cycle(fed: none, punched: 9000), 9000)).is_empty()
}

test "only the step that held the cycle up is late" {
  expect described(press_cycle(fed: 5500, punched: 6000)) == ["fed on came 5.00 s late"]
}

test "in a cycle that was abandoned, only the first missing step is named" {
  expect described(press_cycle(fed: none, punched: none)) == ["fed on never came"]
}

test "a running cycle isn't faulted for what's still to come" {
  expect described(so_far(press_cycle(), each(0, 100, 400, 1000))).is_empty()
}

test "a step is unexpected only if no approved cycle has it" {
  var bounced = press_cycle()
  bounced.times[step("fed on", 2)] = 520
  expect described(bounced) == ["fed on #2 is in no approved cycle"]
  expect faults_of(each(bounced, press_cycle()), Normal.learn([bounced, press_cycle()])).is_empty()
}

test "with nothing approved, only the log can be at fault" {
  nothing = Normal.learn([])
  expect faults_of(press_cycle(), nothing).is_empty()
  expect faults_of(cycle_of("5 go on; ?; 1 a on"), nothing) == [:unreadable(2), :cut_off]
}

test "an approved cycle has no faults, at any moment" (one: Sketch, others: List<Sketch>) {
  whole = one.cycle()
  usual = Normal.learn(others.map(other => other.cycle()) + [whole])
  expect faults_of(whole, usual).is_empty()
  for _, at in whole.times { expect faults_of(so_far(whole, at), usual).is_empty() }
}

test "a fault is found whenever any learned ordering is broken" (
  judged: Sketch,
  one: Sketch,
  other: Sketch,
) {
  (times, usual) = (judged.cycle().times, Normal.learn([one.cycle(), other.cycle()]))
  is_broken = times.any((first, first_at) => {
    times.any((second, second_at) => usual.order.precedes(first, second) and first_at > second_at)
  })

  faults = faults_of(judged.cycle(), usual)
  if is_broken {
    expect faults.any(fault => fault is :early(_, _) | :missing(_))
  }

  if not is_broken { expect not faults.any(fault => fault is :early(_, _)) }
}
