import ./log { Change, Level }
import ./samples { history_of, stamp, stations_of }

// The rows inside the box, on a screen that has nothing else.
fn box(machine: Monitor, size: (Int, Int) = (120, 24)) -> List<Text> {
  var session = ui.Session.new(size)
  frame = session.render((edit provider) => with ui.View = edit provider { show(machine) })
  inside = frame.text().lines().filter(line => line.starts_with("│"))
  inside.map(line => copy line.replace("│", "").trim())
}

type Switch = a | b | c

table Gap | millis: Int {
  tie     | 0
  blink   | 3
  half    | 50
  usual   | 100
  long    | 101
}

data Line { at: Int, change: Change }

// After the start, each switch in turn goes to its other level. Only `c` is on at first.
fn toggled(turns: [(Gap, Switch)]) -> List<Line> {
  var lines = List<Line>(), at = 0
  for index, (gap, switch) in turns {
    at += gap.millis
    is_first_way = turns[..index].count(((_, earlier)) => earlier == switch) % 2 == 0
    level: Level = if is_first_way != (switch is :c) { :on } else { :off }
    lines.push(Line { at, change: Change { signal: switch.name, level } })
  }

  lines
}

fn log_of(lines: [Line]) -> Text {
  "0 c on; 0 go on;" + lines.map(line => "{stamp(line.at)} {line.change};").join("")
}

fn end_of(lines: [Line]) -> Int { (lines.last()?.at else 0) + 100 }

fn steps_of(lines: [Line]) -> List<Step> {
  List.filled_by(lines.size, at => {
    change = lines[at].change
    Step { change, nth: lines[..=at].count(line => line.change == change) }
  })
}

fn lasted(lines: [Line], step: Step) -> Int {
  at = steps_of(lines).find(step) else panic("the cycle has the step")
  next = lines[at + 1..].first_where(line => line.change.signal == step.change.signal)
  (next?.at else end_of(lines)) - lines[at].at
}

// A slow model, in the ticket's words. The approved cycles have the same changes in the same order.
fn flicker_of(switch: Switch, approved: [List<Line>], lines: [Line], machine: Monitor) -> Text? {
  :stalled(overdue) = machine.status() else panic("the machine has stopped")
  own = steps_of(approved[0]).filter(step => step.change.signal == switch.name)
  last_ones = overdue.filter_map(blamed => {
    copy try own.last_where(step => machine.usual.order.precedes(step, blamed))
  })

  level = (try lines.last_where(line => line.change.signal == switch.name)).change.level
  flickered = try own.last_where(step => {
    last_ones.has(step)
      and level != step.change.level
      and approved.all(one => 2 * lasted(lines, step) < lasted(one, step))
  })

  "{switch.name} was {flickered.change.level.name} for only {lasted(lines, flickered)} ms, "
    + "and is {level.name} again."
}

test "wherever a machine stops, and whatever moves then, the box points out just the flickers" (
  turns: [(Gap, Gap, Switch); 6],
  strays: [(Gap, Switch)?; 3],
) {
  (stop, given) = (each(0..=6), each(none, stations_of("one: a; other: b")))
  quick = turns.map(((gap, _, switch)) => (gap, switch))
  approved = [toggled(quick), toggled(turns.map(((_, gap, switch)) => (gap, switch)))]
  cycles = approved.map(one => {
    samples.cycle_of("{log_of(one)}{stamp(end_of(one))} go off; {stamp(end_of(one))} go on")
  })

  lines = toggled(quick[..stop] + strays.filter_map(stray => stray))
  var machine = Monitor.new(history_of(log_of(lines)), cycles, given)
  machine.set_silence(9s)
  expect box(machine).filter(row => row.contains("for only")).sorted()
    == Switch.all.filter_map(switch => flicker_of(switch, approved, lines, machine))
}
