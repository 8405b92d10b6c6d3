import ./samples { Layout, Sketch, cycle_of, next_start, press_cycle, so_far, stations_of, step }
import ./timing { Lag }

fn press() -> Normal {
  Normal.learn([press_cycle(), press_cycle(clamped: 600, punched: 1100), press_cycle(clamped: 420)])
}

test "a lag is learned from the step's predecessor" {
  expect press().timings[step("clamped on")].cue
    == Lag { after: [step("go off")], shortest: 300, usual: 320, longest: 500 }
}

test "a step that waits for two movements is timed from the later" {
  expect press().timings[step("punched on")].cue
    == Lag { after: [step("clamped on"), step("fed on")], shortest: 500, usual: 500, longest: 500 }
}

test "a step is overdue after its longest lag, a quarter more and 250 ms" {
  stuck = so_far(press_cycle(clamped: none, punched: none), 500)
  expect press().overdue(stuck, 100 + 500 + 125 + 250).is_empty()
  expect press().overdue(stuck, each(976, 1_000_000_000)) == [step("clamped on")]
}

test "two movements can be overdue together" {
  expect press().overdue(so_far(press_cycle(), 100), 9000) == [step("clamped on"), step("fed on")]
}

test "a step isn't blamed for its predecessor's delay" {
  resumed = so_far(press_cycle(clamped: 60_000, punched: none), 60_000)
  expect press().overdue(resumed, 60_500).is_empty()
  expect press().overdue(resumed, 61_000) == [step("punched on")]
}

test "the cue is the likely cause, and not a bystander or an output that switched with it" {
  var approved = List<Cycle>()
  for lamp in 20..=29 {
    outputs = "1 arm_valve on; 1 ram_valve on; 1 fan on"
    approved.push(cycle_of("0 go on; {outputs}; 2.{lamp * 3} lamp on; 3 ram_out on"))
  }

  usual = Normal.learn(approved)
  expect usual.timings[step("ram_out on")].gate.after == [step("lamp on")]
  expect usual.timings[step("ram_out on")].cue.after == [step("ram_valve on")]

  early_lamp = cycle_of("0 go on; 1 arm_valve on; 1 ram_valve on; 1 fan on; 1.1 lamp on")
  expect usual.overdue(early_lamp, 3000).is_empty()
}

test "nothing is overdue at any moment of an approved cycle" (
  one: Sketch,
  others: List<Sketch>,
  layout: Layout,
) {
  whole = one.cycle()
  usual = Normal.learn(others.map(other => other.cycle()) + [whole], each(none, layout.stations()))
  for _, at in whole.times { expect usual.overdue(so_far(whole, at - 1), at).is_empty() }
}

test "wherever a cycle stops, something is blamed in the end" (
  stopped: Sketch,
  at: u16,
  one: Sketch,
  others: List<Sketch>,
  layout: Layout,
) {
  usual =
    Normal.learn(others.map(other => other.cycle()) + [one.cycle()], each(none, layout.stations()))
  current = so_far(stopped.cycle(), at)
  is_whole = usual.timings.all((expected, _) => current.times.has(expected))
  expect usual.overdue(current, 200_000).is_empty() == is_whole
}

test "a station's step isn't timed from another station's, however steadily it follows it" {
  approved = List.filled_by(10, at => {
    cycle_of("0 go on; 1 fill_done on; 1.{at + 10} index on; 2.{at} cap_valve on; 3 cap_done on")
  })

  (filled, capped) = (step("fill_done on"), step("cap_done on"))
  usual = Normal.learn(approved, stations_of("filler: fill_*; capper: cap_*; press: go"))
  expect Normal.learn(approved).timings[capped].cue.after == [filled]
  expect usual.order.precedes(filled, capped)
  expect usual.timings[capped].cue.after == [step("go on")]
}

test "with any stations, no step is timed from another station's" (
  one: Sketch,
  other: Sketch,
  layout: Layout,
) {
  usual = Normal.learn([one.cycle(), each(one, other).cycle()], layout.stations())
  for timed, learned in usual.timings {
    expect not (learned.gate.after + learned.cue.after).any(from => layout.separates(from, timed))
  }
}

test "a signal is always on only if every approved cycle starts with it on, and none changes it" {
  steady = cycle_of("0 air on; 0 door on; 0 oil on; 0 go on; 1 go off; 2 go on")
  other = cycle_of("0 air on; 0 door on; 0 go on; 1 door off; 1 door on; 1 go off; 2 go on")
  expect Normal.learn(each([steady, other], [other, steady])).always_on == Set.of(["air"])
  expect Normal.learn([]).always_on.is_empty()
}
