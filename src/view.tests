// What the keys do. Each page, and the box above them, has its tests beside its own module.
import ./keyboard { down, home, left, right, up }
import ./log
import ./samples { go, history_of, press_log }
import ./screens { Screen, decisions, mixed_history, press, screen, typed }

test "a normal cycle is approved by one key" {
  machine = mixed_history()
  expect decisions(machine, "2{up}{up}a") == [:approve(machine.seen.cycle(2))]
}

test "y decides nothing unless a question is open, and decides only once" {
  machine = mixed_history()
  expect decisions(machine, "{each(Page.all).key}{each("y", "{up}y", "{home}wny")}").is_empty()
  expect decisions(machine, "2{up}ayy").size == 1
}

test "while a question is open, other keys don't change what it's about" {
  machine = mixed_history()
  other = each("{up}a", "{home}w", "1{left}a", "5w")
  expect screen(machine, "2{up}a{other}") == screen(machine, "2{up}a")
  expect decisions(machine, "2{up}a{other}y") == [:approve(machine.seen.cycle(3))]
}

test "an unfinished cycle is refused" {
  (shown, decided) = typed(mixed_history(), "2ay")
  expect shown.contains("hasn't finished") and decided.is_empty()
}

test "an approval is withdrawn after a question, from either list" {
  machine = mixed_history()
  keys = each("2{home}w", "5w")
  expect decisions(machine, keys).is_empty()
  expect decisions(machine, "{keys}y") == [:withdraw(machine.seen.cycle(0))]
  expect screen(machine, "2w").contains("That cycle isn't approved.")
}

test "the approval that's withdrawn is the selected one, which the question names" {
  machine = mixed_history()
  keys = each("2{home}{down}w", "5{down}w", "{left.repeat(3)}w")
  expect screen(machine, keys).contains("The cycle that began at 2.000 won't be learned from.")
  expect decisions(machine, "{keys}y") == [:withdraw(machine.seen.cycle(1))]
}

test "with nothing approved, there's nothing to withdraw, and no movement is known" {
  machine = Monitor.new(history_of("{press_log(0)}2 go on"), [])
  expect decisions(machine, each("5wy", "2{home}wy")).is_empty()
  expect screen(machine, "3").contains("No movements are known until a cycle is approved.")
}

test "the chart follows the latest cycle, until another is picked" {
  machine = mixed_history()
  expect screen(machine).contains("Cycle 5 began at 8  unfinished")
  expect screen(machine, each(left, "2{up}\r")).contains("Cycle 4 began at 6.000  ! punched on")
  expect screen(machine, left.repeat(9)).contains("Cycle 1 began")
  expect screen(machine, "{left}{left}{right}").contains("Cycle 4 began")
  expect screen(machine, "{left}{right}{right}").contains("Cycle 5 began")
  expect screen(machine, "{left}{left}l").contains("Cycle 5 began")
  expect decisions(machine, "{left}{left}a") == [:approve(machine.seen.cycle(2))]
}

test "without stations, s does nothing and isn't offered" {
  expect screen(mixed_history(), "s") == screen(mixed_history())
  expect not screen(mixed_history()).contains("s filter")
}

// The lines of a log that makes little sense, with names that are wide, long or unsafe to print.
type Odd = go | fed | wide | long | escape

fn odd_line(at: log.Millis, name: Odd, level: log.Level) -> Text {
  signal = match name {
    :go | :fed => name.name
    :wide => "送り"
    :long => "x".repeat(300)
    :escape => "\x1b[2J"
  }

  "{at / 1000}.{(at % 1000).zero_pad(3)} {signal} {level.name}"
}

test "any log, keys and size can be drawn, and only a, y or Y decides anything" (
  lines: List<(log.Millis, Odd, log.Level)>,
  is_sorted: Bool,
  choices: List<u8>,
  size: (u8, u8),
  has_stations: Bool,
  has_ignored: Bool,
) {
  ordered = if is_sorted { lines.sorted_by(line => line.0) } else { lines }
  odd_log = ordered.map(((at, name, level)) => odd_line(at, name, level)).join("\n")
  odd_stations = "\x1b[2J: fed, \x1b*; 送り: go, 送*; {"y".repeat(300)}: x*, clamped"
  odd_ignored = "fed, \x1b*, 送*, {"y".repeat(300)}"
  var machine = press(
    odd_log,
    9s,
    if has_stations { odd_stations[..] } else { none },
    if has_ignored { odd_ignored[..] } else { none },
  )
  var open = Screen((Int(size.0), Int(size.1) % 40))
  keys = [
    "1",
    "2",
    "3",
    "4",
    "5",
    "6",
    "a",
    "y",
    "Y",
    "n",
    "w",
    "l",
    "z",
    "s",
    "\r",
    up,
    left,
    home,
  ]
  for choice in choices.first_items(20) {
    key = keys[Int(choice) % keys.size]
    open.decisions.clear()
    expect not open.frame(machine, key).contains("\x1b")
    decision = open.decisions.last() else continue
    expect key == "y" or key == "Y" or key == "a"
    approved = machine.whole_approvals
    machine.relearn(match decision {
      :approve(one) => approved + [one]
      :withdraw(one) => approved.filter(kept => kept != one)
    })
  }
}
