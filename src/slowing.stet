// Finds movements that have been gradually slowing.
//
// A stretch of the cycles that have a movement is sampled at five evenly spaced places. The median
// of a few cycles at each place ignores a jam, and the way that the five medians climb tells wear
// from a sudden change.
import ./cycle { Step }
import ./history { History }
import ./lookup { StepFinder }
import ./movement { Movement, Predecessor, Sample }
import ./normal { Normal }
import ./order { Order }
import ./tally { Selection }
import ./timing { Lag }

const places = 5
const cycles_per_place = 7

pub const cycles_needed = places * cycles_per_place

// If some of those lack a movement, its places overlap. Most of each has to be cycles of its own.
const shortest_stretch = places * (cycles_per_place / 2 + 1)

// The limits of a large rise. The percentage is of the first median.
const min_rise_percent = 10
const noise_multiple = 2

// The limits of a gradual rise. A gain is from one place to the next, and each percentage from here
// on is of the whole rise.
const min_gain_percent = 10
const gains_needed = 3
const max_gain_percent = 60

// A movement keeps its distance from a predecessor if that distance varies by less than this.
const max_drift_percent = 10

// `lags` has the median at each place, the oldest first. They cover the last `cycle_count` cycles
// that have the movement. `has_waits` is whether they'd differ if its waits were counted.
pub data Trend {
  step: Step,
  after: List<Step>,
  lags: List<Int>,
  cycle_count: Size,
  has_waits: Bool = false,
} where lags.size == places and lags[0] > 0

pub fn Trend.percent(self) -> Int { (@lags[places - 1] - @lags[0]) * 100 / @lags[0] }

spec fn Trend.is_timed_from_cue(self, usual: Normal) -> Bool {
  usual.timings.get(@step) is some(learned) and @after == learned.cue.after
}

// The worst comes first. Wear may show over minutes or over weeks, so this tries stretches of
// several lengths, and keeps each movement's largest rise. Late cycles count too, since a worn part
// makes its cycles late.
pub fn trends(seen: History, usual: Normal) -> List<Trend> {
  claim every trend in result { trend.is_timed_from_cue(usual) }

  if seen.ended_count() < cycles_needed { return [] }
  var sampler = Sampler { steps: StepFinder(seen, usual.order.times.keys()) }, found = List<Trend>()
  for step, learned in usual.timings {
    if largest_rise(seen, usual.order, step, learned.cue, edit sampler) is some(trend) {
      found.push(trend)
    }
  }

  found.sorted_by(trend => -trend.percent())
}

fn largest_rise(
  seen: History,
  known: Order,
  step: Step,
  cue: Lag,
  edit sampler: Sampler,
) -> Trend? {
  claim if result is some(trend) { trend.step == step and trend.after == cue.after }

  timed = Movement(known, step, cue)
  own_cycles = lookup.cycles_with(seen, cue.after + [step])
  candidates = rising_stretches(timed, seen, own_cycles, edit sampler)

  // Finding the predecessors is slow in a long cycle, and most movements are steady.
  if candidates.is_empty() { return none }
  predecessors = timed.predecessors(known)

  found = candidates.filter_map(((stretch, with_waits)) => {
    lags = try own_slowing(timed, predecessors, stretch)
    has_waits = lags != with_waits.medians
    Trend { step, after: cue.after, lags, cycle_count: stretch.cycle_count, has_waits }
  })

  copy try found.max_by(trend => trend.percent())
}

// The stretches over which the movement's lag rose by a lot with its waits left in, each with that
// lag. Only these are tried, or a shrinking wait would make a steady movement look worn.
fn rising_stretches(
  timed: Movement,
  seen: History,
  own_cycles: Selection,
  edit sampler: Sampler,
) -> List<(Stretch, Profile)> {
  stretch_lengths(own_cycles.size).filter_map(cycle_count => {
    stretch = sampler.stretch(seen, own_cycles, cycle_count)
    with_waits = stretch.measure(sample => timed.lag(sample))
    if with_waits.is_large_rise() { (stretch, with_waits) } else { none }
  })
}

// The movement's lag at each place, without its waits, if it has been slowing by itself.
fn own_slowing(timed: Movement, predecessors: [Predecessor], stretch: Stretch) -> List<Int>? {
  own = stretch.measure(sample => timed.own_lag(predecessors, sample))
  if not own.is_slowing() { return none }
  if predecessors.any(earlier => is_held_back(timed, earlier, stretch, own.rise())) { return none }
  own.medians
}

// A movement may need a pause after a predecessor, as when a filled bottle has to settle, and then
// a worn one holds it back without coming last. It shows by closing in, and then keeping its
// distance over the later places.
fn is_held_back(timed: Movement, earlier: Predecessor, stretch: Stretch, rise: Int) -> Bool {
  later = stretch.groups[places / 2..]
  has_closed_in = later.all(group => {
    closer =
      group.count(sample => timed.lag_from(earlier, sample) is some(lag) and lag < earlier.closest)
    closer > cycles_per_place / 2
  })

  if not has_closed_in { return false }
  distances =
    later.map(group => median(group.filter_map(sample => timed.lag_from(earlier, sample)))).sorted()
  drift = distances[distances.size - 1] - distances[0]
  drift * 100 < rise * max_drift_percent
}

fn stretch_lengths(available: Size) -> List<Size> {
  var lengths = List<Size>(), length = cycles_needed
  while length < available {
    lengths.push(length)
    length *= 2
  }

  if available >= shortest_stretch { lengths.push(available) }
  lengths
}

// `groups` has the cycles at each place.
type Stretch { cycle_count: Size, groups: List<List<Frozen<Sample>>> }

fn Stretch.measure(self, lag: fn(Sample) -> Int) -> Profile {
  Profile(@groups.map(group => group.map(sample => lag(sample))))
}

// Most movements are sampled in the same cycles, so each cycle is read once.
type Sampler { steps: StepFinder, by_index: Map<Size, Frozen<Sample>> = Map() }

// Sampler the last `cycle_count` cycles of `among`.
fn Sampler.stretch(edit self, seen: History, among: Selection, cycle_count: Size) -> Stretch {
  oldest = among.size - cycle_count
  groups = List.filled_by(places, place => {
    first = oldest + (cycle_count - cycles_per_place) * place / (places - 1)
    List.filled_by(cycles_per_place, offset => {
      index = among.at(first + offset)
      if not @by_index.has(index) {
        @by_index[index] = Frozen.of(Sample(@steps.times_in(seen, index)))
      }

      copy @by_index[index]
    })
  })

  Stretch { cycle_count, groups }
}

// A movement's median lag at each place, and how much its lags usually vary within a place.
type Profile { medians: List<Int>, noise: Int }

// Takes the lags at each place.
fn Profile.new(take groups: List<List<Int>>) -> Profile {
  for edit lags in groups { lags.sort() }

  // The least and the greatest are left out, since they may be a glitch and a jam.
  spreads = groups.map(lags => lags[lags.size - 2] - lags[1])
  Profile { medians: groups.map(lags => lags[lags.size / 2]), noise: median(spreads) }
}

fn Profile.rise(self) -> Int { @medians[places - 1] - @medians[0] }

fn Profile.is_slowing(self) -> Bool { @is_large_rise() and @is_gradual() }

fn Profile.is_large_rise(self) -> Bool {
  @medians[0] > 0
    and @rise() * 100 >= @medians[0] * min_rise_percent
    and @rise() > @noise * noise_multiple
}

fn Profile.is_gradual(self) -> Bool {
  gains = List.filled_by(places - 1, place => @medians[place + 1] - @medians[place])
  gains.count(gain => gain * 100 >= @rise() * min_gain_percent) >= gains_needed
    and gains.all(gain => gain >= -@noise and gain * 100 <= @rise() * max_gain_percent)
}

fn median(values: [Int]) -> Int { values.sorted()[values.size / 2] }
