import random
import ./log { Entry, Millis }
import ./samples { go, step }

// Runs a ram whose stroke takes these times, and a gate that follows it. The first ten are
// approved.
fn trends_for(strokes: [Int]) -> List<Trend> {
  var seen = History.new(go), now = 0
  for stroke in strokes {
    for (gap, change) in [
      (500, "go on"),
      (100, "go off"),
      (stroke, "ram on"),
      (200, "gate on"),
      (50, "ram off"),
      (0, "gate off"),
    ] {
      now += gap
      seen.add(Entry { stamp: "{now}", at: Millis(now), change: step(change).change })
    }
  }

  trends(seen, Normal.learn(List.filled_by(10, index => seen.cycle(index))))
}

// Adds up to 20 ms either way to each.
fn noisy(seed: u64, count: Size, stroke: fn(Int) -> Int) -> List<Int> {
  var rng = random.new(seed)
  List.filled_by(count, at => stroke(at) + rng.between(-20, 20))
}

fn slowing_steps(strokes: [Int]) -> List<Step> { trends_for(strokes).map(trend => copy trend.step) }

test "a slowing movement is listed, and those that it delays aren't" {
  found = trends_for(List.filled_by(36, at => 400 + 5 * at))
  lags: List<Int> = [415, 450, 485, 520, 555]
  expect found == [Trend { step: step("ram on"), after: [step("go off")], lags, cycle_count: 35 }]
  expect found[0].percent() == 33
}

test "too few cycles show no trend" {
  expect slowing_steps(List.filled_by(35, at => 400 + 5 * at)).is_empty()
}

test "wear is found through noise and jams, whether it's slow, recent or speeding up" {
  seed = u64(each(0..10))
  strokes = each(
    noisy(seed, 1000, at => 400 + at / 7),
    noisy(seed, 1000, at => 400 + 3 * max(at - 940, 0)),
    noisy(seed, 200, at => 400 + at * at / 200),
    noisy(seed, 200, at => 400 + at + if at % 9 == 0 and at > 10 { 60_000 } else { 0 }),
  )

  expect slowing_steps(strokes) == [step("ram on")]
}

test "noise, jams, a sudden change, speeding up and a repaired part aren't listed" {
  seed = u64(each(0..10))
  strokes = each(
    noisy(seed, 300, _ => 100),
    noisy(seed, 300, at => if at % 9 == 0 and at > 10 { 60_000 } else { 400 }),
    noisy(seed, 300, at => if at < 150 + Int(seed) * 15 { 400 } else { 600 }),
    noisy(seed, 300, at => 700 - at),
    noisy(seed, 300, at => if at < 290 { 400 + at } else { 400 }),
  )

  expect slowing_steps(strokes).is_empty()
}

test "a rise of under a tenth isn't listed" {
  expect slowing_steps(List.filled_by(100, at => 1000 + at)).is_empty()
}

test "a movement needs most of the cycles at each place" {
  var groups = List.filled_by(places, place => List.filled(4, 100 + 10 * place))
  expect gradual_rise(groups) == [100, 110, 120, 130, 140]
  groups[2].truncate(3)
  expect gradual_rise(groups) is none
}
