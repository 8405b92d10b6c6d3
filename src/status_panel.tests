// All that the box at the top says: first of the machine's state and the overdue changes, and then
// of the warnings.
import ./app { App, Page }
import ./log { Change, Level }
import ./samples { history_of, stamp, stations_of }
import ./screens { Screen, press, ram_with_bystander, screen }

test "while the machine runs, the screen says what may come next" {
  shown = screen(press("4 go on; 4.1 go off"))
  expect shown.contains("Running cycle 3") and shown.contains("Awaiting clamped on, fed on")
}

test "in a stall, it names the overdue signal, and none that wait for it" {
  shown = screen(press("4 go on; 4.1 go off; 4.4 clamped on", silence: 9s))
  expect shown.contains("STALLED in cycle 3: 1 signal overdue")
  expect shown.contains("fed on usually comes 400 ms after go off. It has been 9.30 s.")
  expect not shown.contains("punched on")
}

test "every overdue signal is named, with its details if there are few" {
  count = each(2, 3, 4, 30)
  names = List.filled_by(count, at => "cup_{at}")
  together = names.map(name => "1 {name} on").join(";")
  approved = samples.cycle_of("0 go on; {together}; 2 go off; 3 go on")
  var machine = Monitor.new(history_of("0 go on"), [approved])
  machine.set_silence(9s)

  // On the Slowing page, only the stall's box has names.
  shown = screen(machine, "3").replace("│", " ").words().list().join(" ")
  expect shown.contains("{count} signals overdue")
  for name in names {
    expect shown.contains("{name} on")
    expect shown.contains("{name} on usually comes 1.00 s after go on.") == (count <= 3)
  }
}

test "a stall names the likely cause, and not a bystander that's the direct predecessor" {
  var machine = Monitor.new(history_of("0 go on; 1 valve on; 2 lamp on"), ram_with_bystander())
  machine.set_silence(9s)
  expect screen(machine, "4")
    .contains("ram on usually comes 2.00 s after valve on. It has been 10.00 s.")
}

test "a station's name comes before its overdue change, and a shared change has none" {
  approved = samples.cycle_of("0 go on; 1 a on; 1 b on; 1 c on; 1 d on; 2 go off; 3 go on")
  var machine = Monitor.new(history_of("0 go on"), [approved], stations_of("left: a, b; right: d"))
  machine.set_silence(9s)
  expect screen(machine).contains("│ [left] a on, [left] b on, c on, [right] d on ")
  expect screen(press("", 9s, "press: *")).contains("│ go on (next cycle) usually comes")
}

test "a lamp that goes on blinking doesn't hide a stall" {
  shown = screen(press("4 go on; 4.1 go off; 4.4 clamped on; 5 lamp on; 6 lamp off; 7 lamp on"))
  expect shown.contains("STALLED") and shown.contains("fed on usually comes")
}

test "it says if the signal is stuck, if the machine may be idle, or if a line was unreadable" {
  expect screen(press("3.9 fed on; 4 go on; 4.1 go off", silence: 9s)).contains("It's on already")
  expect screen(press("", silence: 9s)).contains("may just be idle")

  damaged = screen(press("4 go on; 4.1 go of", silence: 9s))
  expect damaged.contains("Line 18 of the log is unreadable, and may be the signal.")
  expect damaged.contains("The log has 1 unreadable line. The last is line 18.")
}

test "nothing is blamed without a running cycle or an approved one" {
  expect screen(press("4 go on; 1 go off", silence: 9s))
    .contains("Awaiting go on, which starts one.")
  expect screen(Monitor.new(history_of("0 go on"), [])).contains("Nothing is learned yet")
}

// The rows inside the box, on a screen that has nothing else.
fn box(machine: Monitor, size: (Int, Int) = (120, 24)) -> List<Text> {
  var alone = Screen { ..Screen(size), has_only_the_box: true }
  inside(alone.frame(machine))
}

fn inside(shown: Str) -> List<Text> {
  rows = shown.lines().filter(line => line.starts_with("│"))
  rows.map(line => copy line.replace("│", "").trim())
}

type Switch = a | b | c

table Gap | millis: Int {
  tie     | 0
  blink   | 3
  half    | 50
  usual   | 100
  long    | 101
}

data Line { at: Int, change: Change }

// After the start, each switch in turn goes to its other level. Only `c` is on at first.
fn toggled(turns: [(Gap, Switch)]) -> List<Line> {
  var lines = List<Line>(), at = 0
  for index, (gap, switch) in turns {
    at += gap.millis
    is_first_way = turns[..index].count(((_, earlier)) => earlier == switch) % 2 == 0
    level: Level = if is_first_way != (switch is :c) { :on } else { :off }
    lines.push(Line { at, change: Change { signal: switch.name, level } })
  }

  lines
}

fn log_of(lines: [Line]) -> Text {
  "0 c on; 0 go on;" + lines.map(line => "{stamp(line.at)} {line.change};").join("")
}

fn end_of(lines: [Line]) -> Int { (lines.last()?.at else 0) + 100 }

fn steps_of(lines: [Line]) -> List<Step> {
  List.filled_by(lines.size, at => {
    change = lines[at].change
    Step { change, nth: lines[..=at].count(line => line.change == change) }
  })
}

fn lasted(lines: [Line], step: Step) -> Int {
  at = steps_of(lines).find(step) else panic("the cycle has the step")
  next = lines[at + 1..].first_where(line => line.change.signal == step.change.signal)
  (next?.at else end_of(lines)) - lines[at].at
}

// A slow model of the rule on flickers. The approved cycles have the same changes in the
// same order.
fn flicker_of(switch: Switch, approved: [List<Line>], lines: [Line], machine: Monitor) -> Text? {
  :stalled(overdue) = machine.status() else panic("the machine has stopped")
  own = steps_of(approved[0]).filter(step => step.change.signal == switch.name)
  last_ones = overdue.filter_map(blamed => {
    copy try own.last_where(step => machine.usual.order.precedes(step, blamed))
  })

  level = (try lines.last_where(line => line.change.signal == switch.name)).change.level
  flickered = try own.last_where(step => {
    last_ones.has(step)
      and level != step.change.level
      and approved.all(one => 2 * lasted(lines, step) < lasted(one, step))
  })

  "{switch.name} was {flickered.change.level.name} for only {lasted(lines, flickered)} ms, "
    + "and is {level.name} again."
}

test "wherever a machine stops, and whatever moves then, the box points out just the flickers" (
  turns: [(Gap, Gap, Switch); 6],
  strays: [(Gap, Switch)?; 3],
) {
  (stop, given) = (each(0..=6), each(none, stations_of("one: a; other: b")))
  quick = turns.map(((gap, _, switch)) => (gap, switch))
  approved = [toggled(quick), toggled(turns.map(((_, gap, switch)) => (gap, switch)))]
  cycles = approved.map(one => {
    samples.cycle_of("{log_of(one)}{stamp(end_of(one))} go off; {stamp(end_of(one))} go on")
  })

  lines = toggled(quick[..stop] + strays.filter_map(stray => stray))
  var machine = Monitor.new(history_of(log_of(lines)), cycles, given)
  machine.set_silence(9s)
  expect box(machine).filter(row => row.contains("for only")).sorted()
    == Switch.all.filter_map(switch => flicker_of(switch, approved, lines, machine))
}

fn stalled(approved: Str, lines: Str, stations: Str? = none) -> Monitor {
  given = stations.map(file => stations_of(file))
  var machine = Monitor.new(history_of(lines), [samples.cycle_of(approved)], given)
  machine.set_silence(9s)
  machine
}

test "a signal is warned of once, though two overdue changes each follow a flicker of it" {
  // b follows the first pulse, through the shared signal, and c follows the second.
  machine = stalled(
    "0 go on; 1 a on; 1.2 s on; 2 a off; 3 a on; 4 b on; 4 c on; 5 go off; 6 go on",
    "0 go on; 1 a on; 1.001 a off; 1.2 s on; 3 a on; 3.002 a off",
    "one: a, c; other: b",
  )

  expect machine.status() == :stalled([samples.step("b on"), samples.step("c on")])
  expect box(machine)[2..] == ["a was on for only 2 ms, and is off again."]
}

test "an unreadable line comes before the warnings, and a flicker before a dropout" {
  machine = stalled(
    "0 air on; 0 go on; 1 a on; 2 b on; 3 go off; 4 go on",
    "0 air off; 0 go on; ?; 1 a on; 1.003 a off",
  )

  expect box(machine) == [
    "b on usually comes 1.00 s after a on. It has been 9.00 s.",
    "Line 3 of the log is unreadable, and may be the signal.",
    "a was on for only 3 ms, and is off again.",
    "air is off, though it was on throughout every approved cycle.",
  ]
}

test "a dropout alone is no stall, and isn't warned of" {
  approved = samples.cycle_of("0 air on; 0 go on; 1 go off; 2 go on")
  expect box(Monitor.new(history_of("0 air off; 0 go on"), [approved])) == ["Awaiting go off"]
}

// Some cups are overdue, and some other switches come on before them. Those flicker or hold.
fn cups_after_switches(cups: Size, switches: [Text], flicker: Bool, extra: Str = "") -> Monitor {
  lines = switches.map(name => "1,{name},on;").join("")
  awaited = List.filled_by(cups, at => "2 suction_cup_{at} on;").join("")
  undone = if flicker { switches.map(name => "1.003,{name},off;").join("") } else { "" }
  stalled("0 go on; {lines}{awaited} 3 go off; 4 go on", "0 go on; {extra};{lines}{undone} 2 go on")
}

fn switch_names(count: Size) -> List<Text> { List.filled_by(count, at => "switch_{at}") }

test "the last spare row counts the warnings that don't fit" {
  (count, last) = each(
    (7, "switch_6 was on for only 3 ms, and is off again."),
    (8, "2 more warnings don't fit."),
    (100, "94 more warnings don't fit."),
  )

  rows = box(cups_after_switches(1, switch_names(count), true))
  expect rows.size == 8 and rows[0].starts_with("suction_cup_0 on usually") and rows[7] == last
  expect rows[6] == "switch_5 was on for only 3 ms, and is off again."
}

// Whether `rows` says all that `plain` does. A row that was cut short may have been given more
// room, or have an ellipsis for its full stop.
fn has_all_of(rows: [Text], plain: [Text]) -> Bool {
  var at = 0
  for row in plain {
    text = row.trim_suffix("…").trim()
    found =
      rows[at..].find_where(other => other.starts_with(text.trim_suffix("."))) else return false
    at += found + 1
  }

  true
}

type Columns = Int where 34 <= it <= 130
type Rows = Int where 3 <= it <= 12
type Count = Int where 1 <= it <= 40

test "at any size, warnings only take spare rows, and each is either whole or counted" (
  size: (Columns, Rows),
  cups: Count,
  count: Count,
  is_damaged: Bool,
) {
  ending = each("", "送り", "\x1b", " long name")
  names = switch_names(count % 9 + 1).map(name => "{name}{ending}")
  extra = if is_damaged { "?" } else { "" }
  plain = box(cups_after_switches(cups, names, false, extra), size)
  rows = box(cups_after_switches(cups, names, true, extra), size)
  expect has_all_of(rows, plain)
  if plain.size == min(size.1 - 2, 8) { return }

  expect rows[..plain.size] == plain
  said = rows[plain.size..].join("").replace(" ", "")
  sentences =
    names.map(name => "{name.replace("\x1b", "?")} was on for only 3 ms, and is off again.")
  shown = said.count("again.")
  var expected = sentences[..shown].join("")
  if shown < names.size {
    expected.add(
      (names.size - shown).with_noun("more warning doesn't fit.", "more warnings don't fit.")
    )
  }

  expect said == expected.replace(" ", "")
}

test "on a short terminal, no page shows less of the overdue changes because of the warnings" {
  (page, rows, cups) = (each(Page.all), each(5..=16), each(3, 40))
  boxes = [false, true].map(flicker => {
    machine = cups_after_switches(cups, switch_names(9), flicker)
    var whole = Screen { ..Screen((60, rows)), state: App { page } }
    inside(whole.frame(machine))
  })

  expect has_all_of(boxes[1], boxes[0])
}
