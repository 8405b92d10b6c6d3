import ./cycle { Step }
import ./samples { cycle_of, go, history_of, ignored_by, next_start, step }

fn steps(of: Cycle) -> Text {
  of.times.map((each_step, at) => "{each_step} {at}").join(", ")
}

test "a cycle runs from one start to the next, and what comes before the first is left out" {
  read = history_of("9 a on; 10 go on; 10.1 go off; 10.5 a off; 12 go on; 12.2 a on")
  expect read.cycle_count() == 2 and read.running_time() == 200

  (first, second) = (read.cycle(0), read.cycle(1))
  expect steps(first) == "go on 0, go off 100, a off 500, go on (next cycle) 2000"
  expect first.began == "10" and first.progress is :finished and first.on_at_start == ["a"]
  expect steps(second) == "go on 0, a on 200"
  expect second.progress is :running and second.on_at_start.is_empty()
}

test "a change that comes again is another step" {
  expect steps(cycle_of("0 go on; 1 a on; 2 a off; 3 a on"))
    == "go on 0, a on 1000, a off 2000, a on #2 3000"
}

test "a line that repeats a level only moves the clock" {
  read = history_of("0 go on; 1 a on; 2 a on; 3 go on")
  expect steps(read.cycle(0)) == "go on 0, a on 1000" and read.running_time() == 3000
}

test "when the clock goes far back, the cycle is cut off, and the next start begins a new one" {
  before = "50 go on; 51 go off; 1 a on"
  expect history_of(before).running_time() is none

  read = history_of("{before}; 2 go on; 3 a off")
  expect read.cycle(0).progress is :cut_off and steps(read.cycle(0)) == "go on 0, go off 1000"
  expect steps(read.cycle(1)) == "go on 0, a off 1000"
}

test "a start whose time is a little back counts at the latest time, and is listed as written" {
  read = history_of("10 go on; 12 go off; 11.5 go on; 12.3 a on")
  expect steps(read.cycle(0)) == "go on 0, go off 2000, go on (next cycle) 2000"
  expect read.began(1) == "11.5" and steps(read.cycle(1)) == "go on 0, a on 300"
}

test "an unreadable line is counted, and marks its cycle" {
  read = history_of("?; 0 go on; ?; ?; 1 go off; 2 go on")
  expect read.unreadable_count == 3 and read.last_unreadable_line == 4
  expect read.cycle(0).unreadable_line == 3 and read.cycle(1).unreadable_line is none
}

pub type Switch = go | a

test "in any log, times never fall within a cycle, and only the last can be running" (
  lines: List<(u8, Switch, Level)>,
) {
  tick_millis = each(1, 100)
  var read = History.new(go)
  for (ticks, switch, level) in lines {
    at = Int(ticks) * tick_millis
    read.add(Entry { stamp: "", at, change: Change { signal: switch.name, level } })
  }

  for index in 0..read.cycle_count() {
    found = read.cycle(index)
    expect found.times.get(step("go on")) == 0 and found.times.values().is_sorted()
    expect found.times.has(next_start) == (found.progress is :finished)
    expect found.progress is not :running or index == read.cycle_count() - 1
  }
}

// Cuts a log into cycles in the plainest way, by the rules in README.md and NOTES.md.
fn plain_cycles(entries: [Entry]) -> List<Cycle> {
  var cycles = List<Cycle>(), levels = Map<Text, Level>(), began = 0
  var since_restart = List<Int>()
  for entry in entries {
    is_restart = since_restart.any(earlier => earlier - entry.at > 1000)
    if is_restart { (levels, since_restart) = (Map(), []) }
    since_restart.push(entry.at)
    at = since_restart.max() else panic("it has this entry's time")

    is_change = levels.get(entry.change.signal) != entry.change.level
    is_start = is_change and entry.change == go
    if edit cycles.last() is some(last) and last.progress is :running {
      if is_restart {
        last.progress = :cut_off
      } else if is_start {
        last.times[next_start] = Millis(at - began)
        last.progress = :finished
      } else if is_change {
        nth = last.times.count((earlier, _) => earlier.change == entry.change) + 1
        last.times[Step { change: entry.change, nth }] = Millis(at - began)
      }
    }

    if is_start {
      began = at
      cycles.push(Cycle {
        began: entry.stamp,
        times: Map.of_pairs([(step("go on"), Millis(0))]),
        on_at_start: levels.filter((_, level) => level is :on).keys(),
        progress: :running,
      })
    }

    levels[entry.change.signal] = entry.change.level
  }

  cycles
}

// Mostly it's the same or goes on, so that cycles get finished.
pub table Tick | millis: Int {
  same         | 0
  soon         | 1
  later        | 70
  long         | 90_000
  back         | -1
  set_back     | -1000
  restart      | -1001
}

test "any log is cut into the cycles that a plain model finds" (
  lines: List<(Tick, Switch, Level)>,
) {
  var read = History.new(go), entries = List<Entry>(), at = lines.size * 1001
  for index, (tick, switch, level) in lines {
    at += tick.millis
    entry = Entry {
      stamp: "{index}",
      at: Millis(at),
      change: Change { signal: switch.name, level },
    }

    read.add(entry)
    entries.push(entry)
  }

  expected = plain_cycles(entries)
  expect List.filled_by(read.cycle_count(), index => read.cycle(index)) == expected
  expect read.ended_count() == expected.count(one => one.progress is not :running)
  for index, one in expected { expect read.length(index) == one.length() }
}

fn History.add_all(edit self, lines: [(u8, Switch, Level)], from: Int) {
  for (tenths, switch, level) in lines {
    (at, change) = (from + Int(tenths) * 100, Change { signal: switch.name, level })
    @add(Entry { stamp: "{at}", at: Millis(at), change })
  }
}

test "once the clock has gone back by over a second, nothing from before changes how the log is read" (
  before: List<(u8, Switch, Level)>,
  after: List<(u8, Switch, Level)>,
) {
  var (whole, fresh) = (History.new(go), History.new(go))
  whole.add_all(before, from: 100_000)
  earlier = whole.cycle_count()
  whole.add_all(after, from: 0)
  fresh.add_all(after, from: 0)

  expect whole.cycle_count() == earlier + fresh.cycle_count()
  for index in 0..fresh.cycle_count() {
    (found, expected) = (whole.cycle(earlier + index), fresh.cycle(index))
    expect found.times == expected.times and found.progress == expected.progress
    expect Set.of(found.on_at_start) == Set.of(expected.on_at_start)
  }

  if not after.is_empty() {
    for switch in Switch.all { expect whole.level(switch.name) == fresh.level(switch.name) }
  }
}

test "an ignored signal tells the time, but is only in the whole cycle" {
  read = history_of("0 lamp on; 0 go on; 1 a on; 2 lamp off; 3 lamp on", ignoring: "lamp")
  expect steps(read.cycle(0)) == "go on 0, a on 1000" and read.cycle(0).on_at_start.is_empty()
  expect read.length(0) == 1000
    and read.running_time() == 3000
    and read.signal_names() == ["go", "a"]
  expect steps(read.whole_cycle(0)) == "go on 0, a on 1000, lamp off 2000, lamp on 3000"
}

test "a line that can't be read is unreadable, though it names an ignored signal" {
  read = history_of("0 go on; 1 lamp of", ignoring: "lamp")
  expect read.unreadable_count == 1 and read.cycle(0).unreadable_line == 2
}

test "in any log, an ignored signal's lines count as heartbeats, and the whole cycles keep them" (
  lines: List<(Tick, Switch?, Level)>,
) {
  var ignoring = History.new(go, ignored_by("lamp")), plain = History.new(go)
  var beating = History.new(go), at = lines.size * 1001
  for index, (tick, switch, level) in lines {
    at += tick.millis
    change = Change { signal: switch?.name else "lamp", level }
    entry = Entry { stamp: "{index}", at: Millis(at), change }
    ignoring.add(entry)
    plain.add(entry)

    if switch is none { beating.add_heartbeat(entry.at) } else { beating.add(entry) }
    expect ignoring.heard_count == beating.heard_count
    expect ignoring.running_time() == beating.running_time()
  }

  expect ignoring.signal_names() == beating.signal_names()
  expect ignoring.cycle_count() == beating.cycle_count()
  for index in 0..ignoring.cycle_count() {
    expect ignoring.cycle(index) == beating.cycle(index)
    expect ignoring.length(index) == beating.length(index)
    expect ignoring.whole_cycle(index) == plain.cycle(index)
    expect ignoring.ignored.strip(plain.cycle(index)) == ignoring.cycle(index)
  }
}

// A line that tells the time, and says nothing of any signal.
fn History.add_heartbeat(edit self, at: Millis) {
  is_restart = @clock - at > 1000
  if is_restart { @restart() }
  if is_restart or at > @clock { @move_clock(at) }
}
