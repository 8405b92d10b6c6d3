// Finds movements that have been gradually slowing.
//
// A stretch of the history is sampled at five evenly spaced places. The median of a few cycles at
// each place ignores a jam, and the way that the five medians climb tells wear from a sudden
// change.
import ./cycle { Cycle, Step }
import ./history { History }
import ./normal { Normal }

const places = 5
const cycles_per_place = 7

pub const cycles_needed = places * cycles_per_place

// `lags` has the median at each place, the oldest first. They cover the last `cycle_count` cycles.
pub data Trend { step: Step, after: List<Step>, lags: List<Int>, cycle_count: Size }
  where lags.size == places and lags[0] > 0

pub fn Trend.percent(self) -> Int { (@lags[places - 1] - @lags[0]) * 100 / @lags[0] }

spec fn Trend.is_timed_from_cue(self, usual: Normal) -> Bool {
  usual.timings.get(@step) is some(learned) and @after == learned.cue.after
}

// The worst comes first. Wear may show over minutes or over weeks, so this tries stretches of
// several lengths, and keeps each movement's largest rise. Late cycles count too, since a worn part
// makes its cycles late.
pub fn trends(seen: History, usual: Normal) -> List<Trend> {
  claim every trend in result { trend.is_timed_from_cue(usual) }

  var found = Map<Step, Trend>()
  for cycle_count in stretch_lengths(seen.ended_count()) {
    invariant every _, kept in found { kept.is_timed_from_cue(usual) }

    samples = sample(seen, cycle_count)
    for step, learned in usual.timings {
      invariant every _, kept in found { kept.is_timed_from_cue(usual) }

      after = learned.cue.after
      groups = samples.map(cycles => cycles.filter_map(one => lag(one, step, after)))
      lags = gradual_rise(groups) else continue
      trend = Trend { step, after, lags, cycle_count }
      if found.get(step) is some(best) and best.percent() >= trend.percent() { continue }
      found[step] = trend
    }
  }

  found.values().sorted_by(trend => -trend.percent())
}

fn stretch_lengths(available: Size) -> List<Size> {
  var lengths = List<Size>(), length = cycles_needed
  while length < available {
    lengths.push(length)
    length *= 2
  }

  if available >= cycles_needed { lengths.push(available) }
  lengths
}

// Returns the cycles at each place in the last `cycle_count`.
fn sample(seen: History, cycle_count: Size) -> List<List<Cycle>> {
  oldest = seen.ended_count() - cycle_count
  List.filled_by(places, place => {
    first = oldest + (cycle_count - cycles_per_place) * place / (places - 1)
    List.filled_by(cycles_per_place, offset => seen.cycle(first + offset))
  })
}

fn lag(one: Cycle, step: Step, after: [Step]) -> Int? {
  if not after.all(earlier => one.times.has(earlier)) { return none }
  (try one.times.get(step)) - one.last_time_of(after)
}

// Takes a movement's lags at each place, and returns their medians if those show it slowing.
fn gradual_rise(groups: [List<Int>]) -> List<Int>? {
  if groups.any(group => group.size <= cycles_per_place / 2) { return none }
  medians = groups.map(group => median(group))
  noise = median(groups.map(group => spread(group)))

  rise = medians[places - 1] - medians[0]
  is_large = medians[0] > 0 and rise * 10 >= medians[0] and rise > 2 * noise

  gains = List.filled_by(places - 1, place => medians[place + 1] - medians[place])
  is_gradual = gains.count(gain => gain * 10 >= rise) >= 3
    and gains.all(gain => gain >= -noise and gain * 10 <= rise * 6)

  if is_large and is_gradual { medians } else { none }
}

fn median(values: [Int]) -> Int { values.sorted()[values.size / 2] }

// The range without the least and the greatest.
fn spread(values: [Int]) -> Int {
  ordered = values.sorted()
  ordered[ordered.size - 2] - ordered[1]
}
