// Finds movements that have been gradually slowing.
//
// A stretch of the cycles that have a movement is sampled at five evenly spaced places. The median
// of a few cycles at each place ignores a jam, and the way that the five medians climb tells wear
// from a sudden change.
import ./cycle { Step }
import ./history { History }
import ./lookup { StepFinder }
import ./movement { Movement, Predecessor, Sample }
import ./normal { Normal }
import ./order { Order }
import ./tally { Selection }
import ./timing { Lag }

const places = 5
const cycles_per_place = 7

pub const cycles_needed = places * cycles_per_place

// If some of those lack a movement, its places overlap. Most of each has to be cycles of its own.
const shortest_stretch = places * (cycles_per_place / 2 + 1)

// `lags` has the median at each place, the oldest first. They cover the last `cycle_count` cycles
// that have the movement. `has_waits` is whether they'd differ if its waits were counted.
pub data Trend {
  step: Step,
  after: List<Step>,
  lags: List<Int>,
  cycle_count: Size,
  has_waits: Bool = false,
} where lags.size == places and lags[0] > 0

pub fn Trend.percent(self) -> Int { (@lags[places - 1] - @lags[0]) * 100 / @lags[0] }

spec fn Trend.is_timed_from_cue(self, usual: Normal) -> Bool {
  usual.timings.get(@step) is some(learned) and @after == learned.cue.after
}

// The worst comes first. Wear may show over minutes or over weeks, so this tries stretches of
// several lengths, and keeps each movement's largest rise. Late cycles count too, since a worn part
// makes its cycles late.
pub fn trends(seen: History, usual: Normal) -> List<Trend> {
  claim every trend in result { trend.is_timed_from_cue(usual) }

  if seen.ended_count() < cycles_needed { return [] }
  var sampler = Sampler { steps: StepFinder(seen, usual.order.times.keys()) }, found = List<Trend>()
  for step, learned in usual.timings {
    if largest_rise(seen, usual.order, step, learned.cue, edit sampler) is some(trend) {
      found.push(trend)
    }
  }

  found.sorted_by(trend => -trend.percent())
}

fn largest_rise(
  seen: History,
  known: Order,
  step: Step,
  cue: Lag,
  edit sampler: Sampler,
) -> Trend? {
  claim if result is some(trend) { trend.step == step and trend.after == cue.after }

  timed = Movement(known, step, cue)
  own_cycles = lookup.cycles_with(seen, cue.after + [step])

  // It has to rise with its waits too, or a shrinking wait would make a steady movement look worn.
  rising = stretch_lengths(own_cycles.size)
    .map(cycle_count => sampler.stretch(seen, own_cycles, cycle_count))
    .filter(stretch => is_large_rise(stretch.measure(sample => timed.lag(sample))))
  if rising.is_empty() { return none }

  predecessors = timed.predecessors(known)
  var best: Trend? = none
  for stretch in rising {
    lags =
      gradual_rise(stretch.measure(sample => timed.own_lag(predecessors, sample))) else continue
    if predecessors.any(earlier => is_held_back(timed, earlier, stretch, rise_of(lags))) {
      continue
    }

    has_waits = lags != stretch.measure(sample => timed.lag(sample)).map(median)
    trend = Trend { step, after: cue.after, lags, cycle_count: stretch.cycle_count, has_waits }
    if best is some(kept) and kept.percent() >= trend.percent() { continue }
    best = trend
  }

  best
}

// A movement may need a pause after a predecessor, as when a filled bottle has to settle, and then
// a worn one holds it back without coming last. It shows by closing in, and then keeping its
// distance over the later places.
fn is_held_back(timed: Movement, earlier: Predecessor, stretch: Stretch, rise: Int) -> Bool {
  later = stretch.groups[places / 2..]
  has_closed_in = later.all(group => {
    closer =
      group.count(sample => timed.lag_from(earlier, sample) is some(lag) and lag < earlier.closest)
    closer > cycles_per_place / 2
  })

  if not has_closed_in { return false }
  distances =
    later.map(group => median(group.filter_map(sample => timed.lag_from(earlier, sample)))).sorted()
  (distances[distances.size - 1] - distances[0]) * 10 < rise
}

fn stretch_lengths(available: Size) -> List<Size> {
  var lengths = List<Size>(), length = cycles_needed
  while length < available {
    lengths.push(length)
    length *= 2
  }

  if available >= shortest_stretch { lengths.push(available) }
  lengths
}

// `groups` has the cycles at each place.
type Stretch { cycle_count: Size, groups: List<List<Frozen<Sample>>> }

fn Stretch.measure(self, lag: fn(Sample) -> Int) -> List<List<Int>> {
  @groups.map(group => group.map(sample => lag(sample)))
}

// Most movements are sampled in the same cycles, so each cycle is read once.
type Sampler { steps: StepFinder, by_index: Map<Size, Frozen<Sample>> = Map() }

// Sampler the last `cycle_count` cycles of `among`.
fn Sampler.stretch(edit self, seen: History, among: Selection, cycle_count: Size) -> Stretch {
  oldest = among.size - cycle_count
  groups = List.filled_by(places, place => {
    first = oldest + (cycle_count - cycles_per_place) * place / (places - 1)
    List.filled_by(cycles_per_place, offset => {
      index = among.at(first + offset)
      if not @by_index.has(index) {
        @by_index[index] = Frozen.of(Sample(@steps.times_in(seen, index)))
      }

      copy @by_index[index]
    })
  })

  Stretch { cycle_count, groups }
}

// Takes a movement's lags at each place, and returns their medians if those show it slowing.
fn gradual_rise(groups: [List<Int>]) -> List<Int>? {
  medians = groups.map(median)
  (rise, noise) = (rise_of(medians), noise_of(groups))
  gains = List.filled_by(places - 1, place => medians[place + 1] - medians[place])
  is_gradual = gains.count(gain => gain * 10 >= rise) >= 3
    and gains.all(gain => gain >= -noise and gain * 10 <= rise * 6)

  if is_large_rise(groups) and is_gradual { medians } else { none }
}

fn is_large_rise(groups: [List<Int>]) -> Bool {
  medians = groups.map(median)
  rise = rise_of(medians)
  medians[0] > 0 and rise * 10 >= medians[0] and rise > 2 * noise_of(groups)
}

fn rise_of(medians: [Int]) -> Int { medians[places - 1] - medians[0] }

fn noise_of(groups: [List<Int>]) -> Int { median(groups.map(spread)) }

fn median(values: [Int]) -> Int { values.sorted()[values.size / 2] }

// The range without the least and the greatest.
fn spread(values: [Int]) -> Int {
  ordered = values.sorted()
  ordered[ordered.size - 2] - ordered[1]
}
