import random
import ./log { Entry, Millis }
import ./samples { go, step }

// Runs a ram whose stroke takes these times, and a gate that follows it. The first ten are
// approved.
fn trends_for(strokes: [Int]) -> List<Trend> {
  var seen = History.new(go), now = 0
  for stroke in strokes {
    for (gap, change) in [
      (500, "go on"),
      (100, "go off"),
      (stroke, "ram on"),
      (200, "gate on"),
      (50, "ram off"),
      (0, "gate off"),
    ] {
      now += gap
      seen.add(Entry { stamp: "{now}", at: Millis(now), change: step(change).change })
    }
  }

  trends(seen, Normal.learn(List.filled_by(10, index => seen.cycle(index))))
}

// Adds up to 20 ms either way to each.
fn noisy(seed: u64, count: Size, stroke: fn(Int) -> Int) -> List<Int> {
  var rng = random.new(seed)
  List.filled_by(count, at => stroke(at) + rng.between(-20, 20))
}

fn slowing_steps(strokes: [Int]) -> List<Step> { trends_for(strokes).map(trend => copy trend.step) }

test "a slowing movement is listed, and those that it delays aren't" {
  found = trends_for(List.filled_by(36, at => 400 + 5 * at))
  lags: List<Int> = [415, 450, 485, 520, 555]
  expect found == [Trend { step: step("ram on"), after: [step("go off")], lags, cycle_count: 35 }]
  expect found[0].percent() == 33
}

test "too few cycles show no trend" {
  expect slowing_steps(List.filled_by(35, at => 400 + 5 * at)).is_empty()
}

test "wear is found through noise and jams, whether it's slow, recent or speeding up" {
  seed = u64(each(0..10))
  strokes = each(
    noisy(seed, 1000, at => 400 + at / 7),
    noisy(seed, 1000, at => 400 + 3 * max(at - 940, 0)),
    noisy(seed, 200, at => 400 + at * at / 200),
    noisy(seed, 200, at => 400 + at + if at % 9 == 0 and at > 10 { 60_000 } else { 0 }),
  )

  expect slowing_steps(strokes) == [step("ram on")]
}

test "noise, jams, a sudden change, speeding up and a repaired part aren't listed" {
  seed = u64(each(0..10))
  strokes = each(
    noisy(seed, 300, _ => 100),
    noisy(seed, 300, at => if at % 9 == 0 and at > 10 { 60_000 } else { 400 }),
    noisy(seed, 300, at => if at < 150 + Int(seed) * 15 { 400 } else { 600 }),
    noisy(seed, 300, at => 700 - at),
    noisy(seed, 300, at => if at < 290 { 400 + at } else { 400 }),
  )

  expect slowing_steps(strokes).is_empty()
}

test "a rise of under a tenth isn't listed" {
  expect slowing_steps(List.filled_by(100, at => 1000 + at)).is_empty()
}

// Seven lags at each place, whose spread is `noise` once a jam and a glitch are left out.
fn is_slowing(medians: [Int], noise: Int = 0) -> Bool {
  groups = medians.map(middle => {
    lags: List<Int> = [60_000, middle + noise, middle, middle, middle, middle, -1]
    lags
  })

  gradual_rise(groups) is not none
}

test "each limit on a gradual rise is where NOTES.md puts it" {
  // It rises by a tenth.
  expect is_slowing([1000, 1025, 1050, 1075, 1100])
  expect not is_slowing([1000, 1025, 1050, 1075, 1099])

  // It rises by more than twice the noise.
  expect is_slowing([100, 125, 150, 175, 200], noise: 49)
  expect not is_slowing([100, 125, 150, 175, 200], noise: 50)

  // Three gaps each take a tenth of the rise.
  expect is_slowing([100, 100, 110, 155, 200])
  expect not is_slowing([100, 100, 109, 155, 200])

  // No gap takes over 60%.
  expect is_slowing([100, 160, 170, 185, 200])
  expect not is_slowing([100, 161, 171, 185, 200])

  // No gap falls by more than the noise.
  expect is_slowing([100, 140, 130, 165, 200], noise: 10)
  expect not is_slowing([100, 140, 129, 165, 200], noise: 10)

  // A percentage of nothing can't be shown.
  expect not is_slowing([0, 25, 50, 75, 100])
}

test "stretches double in length, and the last is the whole log" {
  expect stretch_lengths(19).is_empty() and stretch_lengths(20) == [20]
  expect stretch_lengths(34) == [34] and stretch_lengths(35) == [35]
  expect stretch_lengths(140) == [35, 70, 140] and stretch_lengths(141) == [35, 70, 140, 141]
}

test "a movement's largest rise is kept, even if a longer stretch shows less" {
  // The first median is 415 ms over the last 70 cycles, and 420 ms over all 71.
  var strokes = List.filled_by(72, at => 400 + 5 * at)
  (strokes[0], strokes[7]) = (500, 300)
  expect trends_for(strokes).map(trend => (trend.cycle_count, trend.lags[0])) == [(70, 415)]
}

test "the movement that has slowed most is listed first" {
  (ram_wear, gate_wear, worst, other) =
    each((5, 9, "gate on", "ram on"), (9, 2, "ram on", "gate on"))
  cycles = List.filled_by(36, at => {
    (ram, gate) = (400 + ram_wear * at, 200 + gate_wear * at)
    "{at * 9} go on; {at * 9} go off; {at * 9}.{ram} ram on; {at * 9 + 1} ram off;"
      + "{at * 9 + 1}.{gate} gate on; {at * 9 + 2} gate off"
  })

  seen = samples.history_of(cycles.join(";"))
  found = trends(seen, Normal.learn([seen.cycle(0)]))
  expect found.map(trend => copy trend.step) == [step(worst), step(other)]
}

test "a station's movement isn't listed because another station's has been speeding up" {
  // The filler's switch and the capper's keep step in the ten approved cycles, and then part.
  // The index follows the filler, but unsteadily.
  cycles = List.filled_by(46, at => {
    (sway, gain) = (at % 2 * 10, 10 * max(at - 10, 0))
    "{at * 9} go on; {at * 9} go off; {at * 9}.{800 + sway - gain} fill on;"
      + "{at * 9}.{900 + at % 3 * 20 - gain} index on;"
      + "{at * 9 + 1}.{500 + sway} cap on; {at * 9 + 2} fill off; {at * 9 + 2} cap off;"
      + "{at * 9 + 2} index off"
  })

  seen = samples.history_of(cycles.join(";"))
  approved = List.filled_by(10, index => seen.cycle(index))
  blames_cap = [none, samples.stations_of("filler: fill; capper: cap")].map(given => {
    trends(seen, Normal.learn(approved, given)).any(trend => trend.step == step("cap on"))
  })

  expect blames_cap == [true, false]
}

// How a cycle can lack the ram's stroke.
type Failure = no_ram | no_valve | restart

fn ram_cycle(second: Int, stroke: Int, failure: Failure? = none) -> Text {
  opened = if failure is some(:no_valve) { "" } else { "{second}.1 valve on;" }
  rest = match failure {
    some(:no_ram) => ""
    some(:restart) => "{second - 2} go off;"
    else => "{samples.stamp(second * 1000 + 100 + stroke)} ram on; {second + 2} ram off;"
  }

  "{second} go on; {second} go off; {opened}{rest}{second + 2} valve off;"
}

// The first cycle is approved, and each run of failures comes after the cycle that it names.
fn ram_trends(strokes: [Int], failures: [(u8, Failure, Size)]) -> List<Trend> {
  var cycles = List<Text>()
  for index, stroke in strokes {
    cycles.push(ram_cycle(10 + 3 * cycles.size, stroke))
    for (after, failure, count) in failures {
      if min(Int(after), strokes.size - 1) != index { continue }
      for _ in 0..count { cycles.push(ram_cycle(10 + 3 * cycles.size, 400, failure)) }
    }
  }

  seen = samples.history_of("9 valve off; {cycles.join("")}{10 + 3 * cycles.size} go on")
  trends(seen, Normal.learn([seen.cycle(0)])).filter(trend => trend.step == step("ram on"))
}

test "a movement needs 20 cycles of its own, in a log of 35" {
  (own, failed, is_listed) = each((20, 15, true), (20, 14, false), (19, 50, false), (34, 1, true))
  found = ram_trends(List.filled_by(own, at => 400 + 10 * at), [(9, :no_ram, failed)])
  expect found.map(trend => trend.cycle_count) == if is_listed { [own] } else { [] }
}

type RunLength = Size where it <= 50

test "cycles that lack a movement make no difference to its trend, wherever they come" (
  failures: [(u8, Failure, RunLength); 3],
  seed: u64,
) {
  (strokes, is_worn) = each(
    (noisy(seed, 80, at => 400 + 10 * at), true),
    (noisy(seed, 80, at => if at < 70 { 400 + 10 * at } else { 400 }), false),
  )

  unbroken = ram_trends(strokes, [])
  expect unbroken.is_empty() != is_worn
  expect ram_trends(strokes, failures.map(((after, how, count)) => (after, how, Size(count))))
    == unbroken
}

type Part = a | b | c
type Tenths = Int where 3 <= it <= 6

// A part finishes at about this time, and the index may move 20 ms later, or 170 ms if the part has
// to settle.
data Feed { tenths: Tenths, settles: Bool }

// An index waits for three parts, one of which wears. A lamp, which nothing waits for, comes on at
// about the same time.
data Join { feeds: [Feed; 3], worn: Part, lamp_tenths: Tenths, seed: u64 }

fn Join.history(self, index_wear: Int) -> History {
  var rng = random.new(@seed), seen = History.new(go)
  for number in 0..=100 {
    wear = max(number - 11, 0)
    var changes: List<(Int, Text)> = [(0, "go on"), (10, "go off")], ready = 0
    for part in Part.all {
      feed = @feeds[Int(part)]
      done = 100 * feed.tenths + rng.between(0, 8) + if part == @worn { 7 * wear } else { 0 }
      changes.append([(done, "{part.name} on"), (2000, "{part.name} off")])
      ready = max(ready, done + if feed.settles { 170 } else { 20 })
    }

    changes.append([(100 * @lamp_tenths + rng.between(0, 90), "lamp on"), (2000, "lamp off")])
    changes.append([(ready + index_wear * wear, "index on"), (2000, "index off")])
    for (at, change) in changes.sorted_by(((at, _)) => at) {
      seen.add(Entry { stamp: "", at: Millis(3000 * number + at), change: step(change).change })
    }
  }

  seen
}

test "whichever part an index waits for wears, the index is listed only if it slows by itself" (
  join: Join,
) {
  index_wear = each(0, 3)
  seen = join.history(index_wear)
  stations = each(none, samples.stations_of("a: a; b: b; c: c; panel: lamp"))

  // A worn cycle may have been approved too.
  approved = List.filled_by(12, index => seen.cycle(index)) + [seen.cycle(each(0, 40))]
  listed = trends(seen, Normal.learn(approved, stations)).map(trend => copy trend.step)
  expect listed.has(step("{join.worn.name} on"))
  if index_wear == 0 { expect not listed.has(step("index on")) }

  // If the parts need different pauses, the time since the last of them can fall as the index
  // wears.
  if index_wear > 0 and join.feeds.all(feed => feed.settles == join.feeds[0].settles) {
    expect listed.has(step("index on"))
  }
}

// Runs 100 cycles, which have these changes before everything is switched off, and approves twelve.
fn trends_of(
  first_approved: Size = 0,
  stations: Str? = none,
  changes_in: fn(Int) -> List<(Int, Text)>,
) -> List<Trend> {
  var seen = History.new(go)
  for number in 0..=100 {
    changes = [(0, "go on")] + changes_in(number).sorted_by(((at, _)) => at)
    resets = changes.map(((_, change)) => (2000, change.replace(" on", " off")))
    for (at, change) in changes + resets {
      seen.add(Entry { stamp: "", at: Millis(3000 * number + at), change: step(change).change })
    }
  }

  approved = List.filled_by(12, at => seen.cycle(first_approved + at))
  trends(seen, Normal.learn(approved, stations.map(file => samples.stations_of(file))))
}

test "a bystander that comes during a worn movement doesn't change its times" {
  alone = trends_of(at => [(100, "valve on"), (600 + 3 * max(at - 11, 0), "ram on")])
  lit = trends_of(at => [
    (100, "valve on"),
    (300 + at % 3 * 100, "lamp on"),
    (600 + 3 * max(at - 11, 0), "ram on"),
  ])

  expect lit == alone and lit.map(trend => (trend.lags[0], trend.has_waits)) == [(500, false)]
}

test "a steady movement isn't listed because a bystander has been speeding up" {
  found = trends_of(88, none, at => [
    (100, "valve on"),
    (590 - 4 * min(at, 88) - at % 3 * 10, "lamp on"),
    (600, "ram on"),
  ])

  expect found.is_empty()
}

test "a movement isn't listed because it waits for a predecessor in another station" {
  found = trends_of(0, "filler: fill; capper: cap", at => {
    filled = 300 + 7 * max(at - 11, 0)
    [(filled, "fill on"), (400, "lamp on"), (max(filled, 400) + 100, "cap on")]
  })

  expect found.map(trend => copy trend.step) == [step("fill on")]
}

test "a worn movement's times don't depend on how late another station's predecessor comes" {
  lags = [0, 3].map(filler_wear => {
    found = trends_of(0, "filler: fill; capper: cap", at => {
      wear = max(at - 11, 0)
      [(300 + filler_wear * wear, "fill on"), (400, "lamp on"), (700 + 2 * wear, "cap on")]
    })

    found.filter(trend => trend.step == step("cap on")).map(trend => trend.lags[places - 1])
  })

  expect lags[0] == [470] and lags[1] == [470]
}

test "two movements that wear at the same pace are both listed, if neither closes in on the other" {
  found = trends_of(at => {
    wear = 2 * max(at - 11, 0)
    [(400 + wear, "fill on"), (600, "cap on"), (800 + wear, "index on")]
  })

  expect found.map(trend => copy trend.step) == [step("index on"), step("fill on")]
}
