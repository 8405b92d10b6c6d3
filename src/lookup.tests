import ./history { Switch, Tick }
import ./log { Change, Entry, Level }
import ./samples { go, next_start, step }

type Nth = Size where it <= 2

test "in any log, the cycles that have some steps, and their times, are as in the unpacked cycles" (
  lines: List<(Tick, Switch, Level)>,
  wanted: (Switch, Level, Nth, Bool),
) {
  var read = History.new(go), at = lines.size * 1001
  for (tick, switch, level) in lines {
    at += tick.millis
    read.add(Entry { stamp: "", at: Millis(at), change: Change { signal: switch.name, level } })
  }

  (switch, level, nth, is_next_start) = wanted
  drawn = Step { change: Change { signal: switch.name, level }, nth, is_next_start }
  steps = Set.of([drawn, each(step("go on"), next_start, step("a on", 2), step("b on"))]).keys()
  var expected = List<Size>()
  for index in 0..read.cycle_count() {
    times = steps.map(one => read.cycle(index).times.get(one))
    expect StepFinder(read, steps).times_in(read, index) == times
    if index < read.ended_count() and not times.has(none) { expected.push(index) }
  }

  found = cycles_with(read, steps)
  expect List.filled_by(found.size, rank => found.at(rank)) == expected
}
