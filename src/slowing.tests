import random
import ./log { Entry, Millis }
import ./samples { go, stations_of, step }

// A cycle's changes after `go on`, in the log's order, each with its time from that start.
type Moves = List<(Int, Text)>

// Runs a machine through these cycles, and approves those with these indexes. Each cycle starts a
// second after the line before it, and the last is left running.
fn trends_of(cycles: [Moves], approved: [Int], stations: Str? = none) -> List<Trend> {
  var seen = History.new(go), began = 0
  for moves in cycles {
    for (at, change) in [(0, "go on")] + moves {
      seen.add(Entry { stamp: "", at: Millis(began + at), change: step(change).change })
    }

    began += (moves.last()?.0 else 0) + 1000
  }

  given = stations.map(file => stations_of(file))
  trends(seen, Normal.learn(approved.map(index => seen.cycle(index)), given))
}

fn indexes(from: Int, count: Size) -> List<Int> { List.filled_by(count, at => from + at) }

fn steps_of(found: [Trend]) -> List<Step> { found.map(trend => copy trend.step) }

// A ram whose stroke takes these times, and a gate that follows it.
fn ram_and_gate(strokes: [Int]) -> List<Moves> {
  strokes.map(stroke => [
    (100, "go off"),
    (100 + stroke, "ram on"),
    (300 + stroke, "gate on"),
    (350 + stroke, "ram off"),
    (350 + stroke, "gate off"),
  ])
}

// A cycle that has these changes, in any order, and switches everything off after 2 s.
fn then_all_off(changes: Moves) -> Moves {
  resets = changes.map(((_, change)) => (2000, change.replace(" on", " off")))
  changes.sorted_by(((at, _)) => at) + [(2000, "go off")] + resets
}

// A hundred such cycles, and one that's running.
fn hundred_cycles(changes_in: fn(Int) -> Moves) -> List<Moves> {
  List.filled_by(101, index => then_all_off(changes_in(index)))
}

// Adds up to 20 ms either way to each.
fn noisy(seed: u64, count: Size, stroke: fn(Int) -> Int) -> List<Int> {
  var rng = random.new(seed)
  List.filled_by(count, at => stroke(at) + rng.between(-20, 20))
}

fn slowing_steps(strokes: [Int]) -> List<Step> {
  steps_of(trends_of(ram_and_gate(strokes), indexes(0, 10)))
}

test "a slowing movement is listed, and those that it delays aren't" {
  found = trends_of(ram_and_gate(List.filled_by(36, at => 400 + 5 * at)), indexes(0, 10))
  lags: List<Int> = [415, 450, 485, 520, 555]
  expect found == [Trend { step: step("ram on"), after: [step("go off")], lags, cycle_count: 35 }]
  expect found[0].percent() == 33
}

test "too few cycles show no trend" {
  expect slowing_steps(List.filled_by(35, at => 400 + 5 * at)).is_empty()
}

test "wear is found through noise and jams, whether it's slow, recent or speeding up" {
  seed = u64(each(0..10))
  strokes = each(
    noisy(seed, 1000, at => 400 + at / 7),
    noisy(seed, 1000, at => 400 + 3 * max(at - 940, 0)),
    noisy(seed, 200, at => 400 + at * at / 200),
    noisy(seed, 200, at => 400 + at + if at % 9 == 0 and at > 10 { 60_000 } else { 0 }),
  )

  expect slowing_steps(strokes) == [step("ram on")]
}

test "noise, jams, a sudden change, speeding up and a repaired part aren't listed" {
  seed = u64(each(0..10))
  strokes = each(
    noisy(seed, 300, _ => 100),
    noisy(seed, 300, at => if at % 9 == 0 and at > 10 { 60_000 } else { 400 }),
    noisy(seed, 300, at => if at < 150 + Int(seed) * 15 { 400 } else { 600 }),
    noisy(seed, 300, at => 700 - at),
    noisy(seed, 300, at => if at < 290 { 400 + at } else { 400 }),
  )

  expect slowing_steps(strokes).is_empty()
}

test "a rise of under a tenth isn't listed" {
  expect slowing_steps(List.filled_by(100, at => 1000 + at)).is_empty()
}

// Seven lags at each place, whose spread is `noise` once a jam and a glitch are left out.
fn is_slowing(medians: [Int], noise: Int = 0) -> Bool {
  groups = medians.map(middle => {
    lags: List<Int> = [60_000, middle + noise, middle, middle, middle, middle, -1]
    lags
  })

  Profile(groups).is_slowing()
}

test "each limit on a gradual rise is where NOTES.md puts it" {
  // It rises by a tenth.
  expect is_slowing([1000, 1025, 1050, 1075, 1100])
  expect not is_slowing([1000, 1025, 1050, 1075, 1099])

  // It rises by more than twice the noise.
  expect is_slowing([100, 125, 150, 175, 200], noise: 49)
  expect not is_slowing([100, 125, 150, 175, 200], noise: 50)

  // Three gaps each take a tenth of the rise.
  expect is_slowing([100, 100, 110, 155, 200])
  expect not is_slowing([100, 100, 109, 155, 200])

  // No gap takes over 60%.
  expect is_slowing([100, 160, 170, 185, 200])
  expect not is_slowing([100, 161, 171, 185, 200])

  // No gap falls by more than the noise.
  expect is_slowing([100, 140, 130, 165, 200], noise: 10)
  expect not is_slowing([100, 140, 129, 165, 200], noise: 10)

  // A percentage of nothing can't be shown.
  expect not is_slowing([0, 25, 50, 75, 100])
}

test "stretches double in length, and the last is the whole log" {
  expect stretch_lengths(19).is_empty() and stretch_lengths(20) == [20]
  expect stretch_lengths(34) == [34] and stretch_lengths(35) == [35]
  expect stretch_lengths(140) == [35, 70, 140] and stretch_lengths(141) == [35, 70, 140, 141]
}

test "a movement's largest rise is kept, even if a longer stretch shows less" {
  // The first median is 415 ms over the last 70 cycles, and 420 ms over all 71.
  var strokes = List.filled_by(72, at => 400 + 5 * at)
  (strokes[0], strokes[7]) = (500, 300)
  found = trends_of(ram_and_gate(strokes), indexes(0, 10))
  expect found.map(trend => (trend.cycle_count, trend.lags[0])) == [(70, 415)]
}

test "the movement that has slowed most is listed first" {
  (ram_wear, gate_wear, worst, other) =
    each((5, 9, "gate on", "ram on"), (9, 2, "ram on", "gate on"))
  cycles: List<Moves> = List.filled_by(36, at => [
    (0, "go off"),
    (400 + ram_wear * at, "ram on"),
    (1000, "ram off"),
    (1200 + gate_wear * at, "gate on"),
    (2000, "gate off"),
  ])

  found = trends_of(cycles, [0])
  expect steps_of(found) == [step(worst), step(other)]
}

test "a station's movement isn't listed because another station's has been speeding up" {
  // The filler's switch and the capper's keep step in the ten approved cycles, and then part.
  // The index follows the filler, but unsteadily.
  cycles = List.filled_by(46, at => {
    (sway, gain) = (at % 2 * 10, 10 * max(at - 10, 0))
    then_all_off([
      (0, "go off"),
      (800 + sway - gain, "fill on"),
      (900 + at % 3 * 20 - gain, "index on"),
      (1500 + sway, "cap on"),
    ])
  })

  blames_cap = [none, "filler: fill; capper: cap"].map(stations => {
    steps_of(trends_of(cycles, indexes(0, 10), stations)).has(step("cap on"))
  })

  expect blames_cap == [true, false]
}

// How a cycle can lack the ram's stroke.
type Failure = no_ram | no_valve | restart

fn ram_cycle(stroke: Int, failure: Failure? = none) -> Moves {
  var moves: Moves = [(0, "go off")]
  if failure is not some(:no_valve) { moves.push((100, "valve on")) }
  match failure {
    some(:no_ram) => {}
    some(:restart) => moves.push((-2000, "go off"))
    else => moves.append([(100 + stroke, "ram on"), (2000, "ram off")])
  }

  moves + [(2000, "valve off")]
}

// Each run of failures comes after the stroke that it names. Every one of those cycles ends.
fn failing_ram(strokes: [Int], failures: [(u8, Failure, Size)]) -> List<Moves> {
  var cycles = List<Moves>()
  for index, stroke in strokes {
    cycles.push(ram_cycle(stroke))
    for (after, failure, count) in failures {
      if min(Int(after), strokes.size - 1) != index { continue }
      for _ in 0..count { cycles.push(ram_cycle(400, failure)) }
    }
  }

  cycles.push([])
  cycles
}

fn of_the_ram(found: [Trend]) -> List<Trend> { found.filter(trend => trend.step == step("ram on")) }

test "a movement needs 20 cycles of its own, in a log of 35" {
  (own, failed, is_listed) = each((20, 15, true), (20, 14, false), (19, 50, false), (34, 1, true))
  cycles = failing_ram(List.filled_by(own, at => 400 + 10 * at), [(9, :no_ram, failed)])
  found = of_the_ram(trends_of(cycles, [0]))
  expect found.map(trend => trend.cycle_count) == if is_listed { [own] } else { [] }
}

type RunLength = Size where it <= 50

test "cycles that lack a movement make no difference to its trend, wherever they come" (
  failures: [(u8, Failure, RunLength); 3],
  seed: u64,
) {
  (strokes, is_worn) = each(
    (noisy(seed, 80, at => 400 + 10 * at), true),
    (noisy(seed, 80, at => if at < 70 { 400 + 10 * at } else { 400 }), false),
  )

  unbroken = of_the_ram(trends_of(failing_ram(strokes, []), [0]))
  expect unbroken.is_empty() != is_worn
  broken = failing_ram(strokes, failures.map(((after, how, count)) => (after, how, Size(count))))
  expect of_the_ram(trends_of(broken, [0])) == unbroken
}

type Part = a | b | c
type Tenths = Int where 3 <= it <= 6

// A part finishes at about this time, and the index may move 20 ms later, or 170 ms if the part has
// to settle.
data Feed { tenths: Tenths, settles: Bool }

// An index waits for three parts, one of which wears. A lamp, which nothing waits for, comes on at
// about the same time.
data Join { feeds: [Feed; 3], worn: Part, lamp_tenths: Tenths, seed: u64 }

fn Join.cycles(self, index_wear: Int) -> List<Moves> {
  var rng = random.new(@seed)
  hundred_cycles(number => {
    wear = max(number - 11, 0)
    var changes: Moves = [(10, "go off")], ready = 0
    for part in Part.all {
      feed = @feeds[Int(part)]
      done = 100 * feed.tenths + rng.between(0, 8) + if part == @worn { 7 * wear } else { 0 }
      changes.push((done, "{part.name} on"))
      ready = max(ready, done + if feed.settles { 170 } else { 20 })
    }

    changes.push((100 * @lamp_tenths + rng.between(0, 90), "lamp on"))
    changes + [(ready + index_wear * wear, "index on")]
  })
}

test "whichever part an index waits for wears, the index is listed only if it slows by itself" (
  join: Join,
) {
  index_wear = each(0, 3)
  stations: Str? = each(none, "a: a; b: b; c: c; panel: lamp")

  // A worn cycle may have been approved too.
  listed = steps_of(trends_of(join.cycles(index_wear), indexes(0, 12) + [each(0, 40)], stations))
  expect listed.has(step("{join.worn.name} on"))
  if index_wear == 0 { expect not listed.has(step("index on")) }

  // If the parts need different pauses, the time since the last of them can fall as the index
  // wears.
  if index_wear > 0 and join.feeds.all(feed => feed.settles == join.feeds[0].settles) {
    expect listed.has(step("index on"))
  }
}

test "a bystander that comes during a worn movement doesn't change its times" {
  alone = hundred_cycles(at => [(100, "valve on"), (600 + 3 * max(at - 11, 0), "ram on")])
  lit = hundred_cycles(at => [
    (100, "valve on"),
    (300 + at % 3 * 100, "lamp on"),
    (600 + 3 * max(at - 11, 0), "ram on"),
  ])

  found = trends_of(lit, indexes(0, 12))
  expect found == trends_of(alone, indexes(0, 12))
  expect found.map(trend => (trend.lags[0], trend.has_waits)) == [(500, false)]
}

test "a steady movement isn't listed because a bystander has been speeding up" {
  cycles = hundred_cycles(at => [
    (100, "valve on"),
    (590 - 4 * min(at, 88) - at % 3 * 10, "lamp on"),
    (600, "ram on"),
  ])

  expect trends_of(cycles, indexes(88, 12)).is_empty()
}

test "a movement isn't listed because it waits for a predecessor in another station" {
  cycles = hundred_cycles(at => {
    filled = 300 + 7 * max(at - 11, 0)
    [(filled, "fill on"), (400, "lamp on"), (max(filled, 400) + 100, "cap on")]
  })

  found = trends_of(cycles, indexes(0, 12), "filler: fill; capper: cap")
  expect steps_of(found) == [step("fill on")]
}

test "a worn movement's times don't depend on how late another station's predecessor comes" {
  lags = [0, 3].map(filler_wear => {
    cycles = hundred_cycles(at => {
      wear = max(at - 11, 0)
      [(300 + filler_wear * wear, "fill on"), (400, "lamp on"), (700 + 2 * wear, "cap on")]
    })

    found = trends_of(cycles, indexes(0, 12), "filler: fill; capper: cap")
    found.filter(trend => trend.step == step("cap on")).map(trend => trend.lags[places - 1])
  })

  expect lags[0] == [470] and lags[1] == [470]
}

test "two movements that wear at the same pace are both listed, if neither closes in on the other" {
  cycles = hundred_cycles(at => {
    wear = 2 * max(at - 11, 0)
    [(400 + wear, "fill on"), (600, "cap on"), (800 + wear, "index on")]
  })

  expect steps_of(trends_of(cycles, indexes(0, 12))) == [step("index on"), step("fill on")]
}
