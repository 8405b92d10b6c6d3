import ./cycle { Progress }
import ./samples { Layout, Sketch, cycle_of, press_cycle, so_far, step }

fn described(judged: Cycle) -> List<Text> {
  usual = Normal.learn([press_cycle(), press_cycle(clamped: 600, punched: 1100)])
  faults_of(judged, usual).map(fault => "{fault}")
}

test "independent movements may come in either order" {
  expect described(press_cycle(clamped: each(300, 500, 700), fed: each(450, 650))).is_empty()
}

test "a broken ordering is a fault, but a tie isn't" {
  expect described(press_cycle(punched: 450)) == ["punched on came before fed on"]
  expect described(so_far(press_cycle(punched: 450), 500)) == ["punched on came before fed on"]
  expect described(press_cycle(punched: 500)).is_empty()
}

test "an ordering is broken even if the step in between never comes" {
  usual = Normal.learn([cycle_of("0 go on; 1 a on; 2 b on; 3 c on; 4 go off; 5 go on")])
  swapped = "0 go on; 0.5 c on; 1 a on"
  early = Fault.early(step("c on"), step("a on"))
  expect faults_of(cycle_of(swapped), usual) == [early]
  expect faults_of(cycle_of("{swapped}; 4 go off; 5 go on"), usual)
    == [:missing(step("b on")), early]
}

test "a step that goes ahead in a stall isn't faulted for what hasn't come" {
  expect described(so_far(press_cycle(fed: none, punched: 9000), 9000)).is_empty()
}

test "only the step that held the cycle up is late" {
  expect described(press_cycle(fed: 5500, punched: 6000)) == ["fed on came 5.00 s late"]
}

test "in a cycle that was abandoned, only the first missing step is named" {
  expect described(press_cycle(fed: none, punched: none)) == ["fed on never came"]
}

test "a running cycle isn't faulted for what's still to come" {
  expect described(so_far(press_cycle(), each(0, 100, 400, 1000))).is_empty()
}

test "a step is unexpected only if no approved cycle has it" {
  var bounced = press_cycle()
  bounced.times[step("fed on", 2)] = 520
  expect described(bounced) == ["fed on #2 is in no approved cycle"]
  expect faults_of(each(bounced, press_cycle()), Normal.learn([bounced, press_cycle()])).is_empty()
}

test "with nothing approved, only the log can be at fault" {
  nothing = Normal.learn([])
  expect faults_of(press_cycle(), nothing).is_empty()
  expect faults_of(cycle_of("5 go on; ?; 1 a on"), nothing) == [:unreadable(2), :cut_off]
}

test "an approved cycle has no faults, at any moment" (
  one: Sketch,
  others: List<Sketch>,
  layout: Layout,
) {
  whole = one.cycle()
  usual = Normal.learn(others.map(other => other.cycle()) + [whole], each(none, layout.stations()))
  expect faults_of(whole, usual).is_empty()
  for _, at in whole.times { expect faults_of(so_far(whole, at), usual).is_empty() }
}

// Goes by the approved cycles themselves, and not by what was learned from them.
fn broken_orderings(judged: Cycle, approved: [Cycle]) -> List<(Step, Step)> {
  var broken = List<(Step, Step)>()
  for first, first_at in judged.times {
    for second, second_at in judged.times {
      always_held = approved.all(one => {
        one.times.has(first) and one.times.has(second) and one.times[first] < one.times[second]
      })

      if always_held and first_at > second_at { broken.push((first, second)) }
    }
  }

  broken
}

fn expect_order_is_judged(judged: Cycle, approved: [Cycle]) {
  expect_named(faults_of(judged, Normal.learn(approved)), broken_orderings(judged, approved))
}

fn expect_named(faults: [Fault], broken: [(Step, Step)]) {
  named = faults.filter_map(fault => {
    if fault is :early(second, first) { (copy first, copy second) } else { none }
  })

  expect named.is_empty() == broken.is_empty()
  expect named.all(pair => broken.has(pair))
}

test "a step is out of order whenever any learned ordering is broken" (
  judged: Sketch,
  one: Sketch,
  other: Sketch,
) {
  expect_order_is_judged(judged.cycle(), [one.cycle(), other.cycle()])
}

// The steps a, b, c and d come at these seconds, or not at all for a 0.
fn lettered(seconds: [Int], progress: Progress = :finished) -> Cycle {
  var times = Map<Step, Millis>()
  for index, name in ["a", "b", "c", "d"] {
    if seconds[index] > 0 { times[step("{name} on")] = Millis(seconds[index] * 1000) }
  }

  Cycle { began: "0", times, progress }
}

test "that's so for every way that four steps can come, tie or be left out" {
  in_turn = lettered([1, 2, 3, 4])
  other = lettered(each([1, 2, 3, 4], [1, 3, 2, 4], [3, 4, 1, 2], [2, 1, 4, 3], [1, 0, 3, 4]))
  progress = each(Progress.all)
  for way in 0..5 * 5 * 5 * 5 {
    judged = lettered([way % 5, way / 5 % 5, way / 25 % 5, way / 125], progress)
    expect_order_is_judged(judged, [in_turn, other])
  }
}

test "with any stations, a step is out of order just when one of their orderings is broken" (
  judged: Sketch,
  one: Sketch,
  other: Sketch,
  layout: Layout,
) {
  approved = [one.cycle(), each(one, other).cycle()]
  broken = broken_orderings(judged.cycle(), approved)
    .filter(((first, second)) => layout.precedes(approved, first, second))
  expect_named(faults_of(judged.cycle(), Normal.learn(approved, layout.stations())), broken)
}
