// Finds movements that have been gradually slowing.
//
// A stretch of the cycles that have a movement is sampled at five evenly spaced places. The median
// of a few cycles at each place ignores a jam, and the way that the five medians climb tells wear
// from a sudden change.
import ./cycle { Step }
import ./history { History, PackedSteps }
import ./log { Millis }
import ./normal { Normal }
import ./order { Order }
import ./tally { Selection }
import ./timing { Lag }

const places = 5
const cycles_per_place = 7

pub const cycles_needed = places * cycles_per_place

// If some of those lack a movement, its places overlap. Most of each has to be cycles of its own.
const shortest_stretch = places * (cycles_per_place / 2 + 1)

// `lags` has the median at each place, the oldest first. They cover the last `cycle_count` cycles
// that have the movement.
pub data Trend { step: Step, after: List<Step>, lags: List<Int>, cycle_count: Size }
  where lags.size == places and lags[0] > 0

pub fn Trend.percent(self) -> Int { (@lags[places - 1] - @lags[0]) * 100 / @lags[0] }

spec fn Trend.is_timed_from_cue(self, usual: Normal) -> Bool {
  usual.timings.get(@step) is some(learned) and @after == learned.cue.after
}

// The worst comes first. Wear may show over minutes or over weeks, so this tries stretches of
// several lengths, and keeps each movement's largest rise. Late cycles count too, since a worn part
// makes its cycles late.
pub fn trends(seen: History, usual: Normal) -> List<Trend> {
  claim every trend in result { trend.is_timed_from_cue(usual) }

  if seen.ended_count() < cycles_needed { return [] }
  var samples = Samples { steps: seen.pack_all(usual.order.times.keys()) }, found = List<Trend>()
  for step, learned in usual.timings {
    if largest_rise(seen, usual.order, step, learned.cue, edit samples) is some(trend) {
      found.push(trend)
    }
  }

  found.sorted_by(trend => -trend.percent())
}

fn largest_rise(
  seen: History,
  known: Order,
  step: Step,
  cue: Lag,
  edit samples: Samples,
) -> Trend? {
  claim if result is some(trend) { trend.step == step and trend.after == cue.after }

  movement = Movement { row: row_of(known, step), cue: cue.after.map(one => row_of(known, one)) }
  own_cycles = seen.cycles_with(cue.after + [step])
  var best: Trend? = none
  for cycle_count in stretch_lengths(own_cycles.size) {
    groups = samples.measure(seen, own_cycles, cycle_count, times => movement.lag(times))
    lags = gradual_rise(groups) else continue
    trend = Trend { step, after: cue.after, lags, cycle_count }
    if best is some(kept) and kept.percent() >= trend.percent() { continue }
    best = trend
  }

  best
}

fn stretch_lengths(available: Size) -> List<Size> {
  var lengths = List<Size>(), length = cycles_needed
  while length < available {
    lengths.push(length)
    length *= 2
  }

  if available >= shortest_stretch { lengths.push(available) }
  lengths
}

// A cycle's time for each row of the learned order.
type Times = List<Millis?>

fn row_of(known: Order, step: Step) -> Size {
  known.times.position(step) else panic("the step is learned")
}

// Most movements are sampled in the same cycles, so each cycle is read once.
type Samples { steps: PackedSteps, by_index: Map<Size, Times> = Map() }

// Measures the cycles at each place in the last `cycle_count` of `among`.
fn Samples.measure(
  edit self,
  seen: History,
  among: Selection,
  cycle_count: Size,
  lag: fn(Times) -> Int,
) -> List<List<Int>> {
  oldest = among.size - cycle_count
  List.filled_by(places, place => {
    first = oldest + (cycle_count - cycles_per_place) * place / (places - 1)
    List.filled_by(cycles_per_place, offset => {
      index = among.at(first + offset)
      if not @by_index.has(index) { @by_index[index] = seen.times_of(@steps, index) }
      lag(@by_index[index])
    })
  })
}

// The rows of a step, and of those that it's timed from.
type Movement { row: Size, cue: List<Size> }

fn Movement.began(self, times: Times) -> Int {
  @cue.map(row => times[row] else panic("the cycle has the movement")).max() else 0
}

fn Movement.ended(self, times: Times) -> Int {
  times[@row] else panic("the cycle has the movement")
}

fn Movement.lag(self, times: Times) -> Int { @ended(times) - @began(times) }

// Takes a movement's lags at each place, and returns their medians if those show it slowing.
fn gradual_rise(groups: [List<Int>]) -> List<Int>? {
  medians = groups.map(group => median(group))
  noise = median(groups.map(group => spread(group)))

  rise = medians[places - 1] - medians[0]
  is_large = medians[0] > 0 and rise * 10 >= medians[0] and rise > 2 * noise

  gains = List.filled_by(places - 1, place => medians[place + 1] - medians[place])
  is_gradual = gains.count(gain => gain * 10 >= rise) >= 3
    and gains.all(gain => gain >= -noise and gain * 10 <= rise * 6)

  if is_large and is_gradual { medians } else { none }
}

fn median(values: [Int]) -> Int { values.sorted()[values.size / 2] }

// The range without the least and the greatest.
fn spread(values: [Int]) -> Int {
  ordered = values.sorted()
  ordered[ordered.size - 2] - ordered[1]
}
