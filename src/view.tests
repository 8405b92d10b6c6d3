// What the keys do. Each page, and the box above them, has its tests beside its own module.
import ./keyboard { down, home, left, right, up }
import ./log
import ./samples { history_of, press_log }
import ./screens {
  Screen, decisions, listed_as_lost, mixed_history, press, screen, scrolled, typed,
}

test "a normal cycle is approved by one key" {
  machine = mixed_history()
  expect decisions(machine, "2{up}{up}a") == [:approve(machine.seen.cycle(2))]
}

test "a faulty cycle is approved only after its faults are shown, and y is pressed" {
  machine = mixed_history()
  asking = screen(machine, "2{up}a")
  expect asking.contains("Approve a faulty cycle?")
    and asking.contains("clamped on came 600 ms late")
  expect decisions(machine, "2{up}a{each("", "aaa", "\r", " ", "ny")}").is_empty()
  expect decisions(machine, "2{up}ay") == [:approve(machine.seen.cycle(3))]
}

test "y decides nothing unless a question is open, and decides only once" {
  machine = mixed_history()
  expect decisions(machine, "{each(Page.all).key}{each("y", "{up}y", "{home}wny")}").is_empty()
  expect decisions(machine, "2{up}ayy").size == 1
}

test "n or Escape closes the question" {
  machine = mixed_history()
  expect screen(machine, "2{up}a{each("n", "\x1b")}") == screen(machine, "2{up}")
}

test "while a question is open, other keys don't change what it's about" {
  machine = mixed_history()
  other = each("{up}a", "{home}w", "1{left}a", "5w")
  expect screen(machine, "2{up}a{other}") == screen(machine, "2{up}a")
  expect decisions(machine, "2{up}a{other}y") == [:approve(machine.seen.cycle(3))]
}

test "the question counts the faults, and begins with the first five" {
  strays = List.filled_by(7, at => "5.6 stray_{at} on").join(";")
  asking = screen(press("{press_log(4)}{strays}; 6 go on"), "{left}a")
  expect asking.contains("! stray_4 on is in no approved cycle")
    and asking.contains("It has 7 faults")
  expect not asking.contains("! stray_5") and asking.contains("y yes")
}

test "a jam that follows several harmless faults can be read before it's approved" {
  strays = List.filled_by(6, at => "4.2 stray_{at} on").join(";")
  jam = "4.4 clamped on; 4.5 fed on; 95 punched on; 95.5 clamped off; 95.5 fed off"
  machine = press("4 go on; 4.1 go off; {strays}; {jam}; 95.5 punched off; 96 go on")
  expect screen(machine, "{left}a{down.repeat(6)}").contains("! punched on came 1 min 30 s late")
}

test "Down brings every fault into the question, which keeps its warning and keys" {
  (count, size) = (each(1, 5, 6, 9, 30), each((80, 24), (50, 12)))
  strays = List.filled_by(count, at => "5.6 stray_{at} on").join(";")
  machine = press("{press_log(4)}{strays}; 6 go on")
  frames = scrolled(machine, "{left}a", size, count)
  for shown in frames {
    expect shown.contains("count as normal") and shown.contains("y yes")
  }

  seen = frames.join("")
  for at in 0..count {
    expect seen.contains("│ ! stray_{at} on is in no approved cycle")
  }
}

test "Down brings every fault and lost change into the question, which keeps its warning and keys" {
  (strays, skipped, size) = (each(0, 30), each(1, 11, 12, 40), each((80, 24), (50, 14)))
  padding = each("", "x".repeat(100))
  pressed = List.filled_by(skipped, at => "{at + 1} {padding}cup_{at} on;").join("")
  strayed = List.filled_by(strays, at => "99 stray_{at} on;").join("")
  seen = history_of("0 go on; {pressed} 50 go off; 51 go on; {strayed} 101 go off; 102 go on")
  machine = Monitor.new(seen, [seen.cycle(0)])

  rows = strays + skipped * (if padding.is_empty() { 1 } else { 4 }) + 4
  frames = scrolled(machine, "2{up}a", size, rows)
  for shown in frames {
    expect shown.contains("and {skipped} change") and shown.contains("could no longer be named")
    expect shown.contains("Only a capital Y approves.") and shown.contains("shift+y yes")
  }

  read = frames.join("")
  for at in 0..strays { expect read.contains("│ ! stray_{at} on") }
  for at in 0..skipped { expect read.contains("cup_{at} on would") }
}

// A cycle pulses each of two signals up to twice, and may be slow about it.
type Pulses = Int where 0 <= it <= 2
data Pulsing { a: Pulses, b: Pulses, is_slow: Bool }

fn pulsing_log(cycles: [Pulsing]) -> Text {
  var lines = "", second = 0
  for one in cycles {
    changes = ["go on", "go off"]
      + List.filled_by(2 * one.b, at => "b {1 - at % 2}")
      + List.filled_by(2 * one.a, at => "a {1 - at % 2}")
    for change in changes {
      lines.add("{second} {change}\n")
      second += if one.is_slow { 2 } else { 1 }
    }
  }

  "{lines}{second} go on"
}

test "whichever cycles are approved in turn, just the listed changes stop being awaited, by Y" (
  cycles: [Pulsing; 4],
  ignores_a: Bool,
) {
  // `plain` is a run that ignores nothing, with the same reference.
  var plain = Monitor.new(history_of(pulsing_log(cycles)), [])
  var machine = Monitor.new(history_of(pulsing_log(cycles), if ignores_a { "a" } else { none }), [])
  for index in 0..cycles.size {
    (one, asking) = (plain.seen.cycle(index), "2{home}{down.repeat(index)}a")
    (shown, unasked) = typed(machine, asking)
    (by_small, by_capital) = (decisions(machine, "{asking}y"), decisions(machine, "{asking}Y"))

    before = plain.usual.schedule().map(((_, step)) => copy step)
    plain.relearn(plain.whole_approvals + [one])
    machine.relearn(plain.whole_approvals)
    lost = before.filter(step => not plain.usual.timings.has(step)).map(step => "{step}")

    if lost.is_empty() {
      expect by_small == [:approve(one)] and by_capital == unasked
    } else {
      expect by_small.is_empty() and by_capital == [:approve(one)]
    }

    expect listed_as_lost(shown) == lost
  }
}

test "an unfinished cycle is refused" {
  (shown, decided) = typed(mixed_history(), "2ay")
  expect shown.contains("hasn't finished") and decided.is_empty()
}

test "an approval is withdrawn after a question, from either list" {
  machine = mixed_history()
  keys = each("2{home}w", "5w")
  expect decisions(machine, keys).is_empty()
  expect decisions(machine, "{keys}y") == [:withdraw(machine.seen.cycle(0))]
  expect screen(machine, "2w").contains("That cycle isn't approved.")
}

test "the approval that's withdrawn is the selected one, which the question names" {
  machine = mixed_history()
  keys = each("2{home}{down}w", "5{down}w", "{left.repeat(3)}w")
  expect screen(machine, keys).contains("The cycle that began at 2.000 won't be learned from.")
  expect decisions(machine, "{keys}y") == [:withdraw(machine.seen.cycle(1))]
}

test "with nothing approved, there's nothing to withdraw, and no movement is known" {
  machine = Monitor.new(history_of("{press_log(0)}2 go on"), [])
  expect decisions(machine, each("5wy", "2{home}wy")).is_empty()
  expect screen(machine, "3").contains("No movements are known until a cycle is approved.")
}

test "the chart follows the latest cycle, until another is picked" {
  machine = mixed_history()
  expect screen(machine).contains("Cycle 5 began at 8  unfinished")
  expect screen(machine, each(left, "2{up}\r")).contains("Cycle 4 began at 6.000  ! punched on")
  expect screen(machine, left.repeat(9)).contains("Cycle 1 began")
  expect screen(machine, "{left}{left}{right}").contains("Cycle 4 began")
  expect screen(machine, "{left}{right}{right}").contains("Cycle 5 began")
  expect screen(machine, "{left}{left}l").contains("Cycle 5 began")
  expect decisions(machine, "{left}{left}a") == [:approve(machine.seen.cycle(2))]
}

test "without stations, s does nothing and isn't offered" {
  expect screen(mixed_history(), "s") == screen(mixed_history())
  expect not screen(mixed_history()).contains("s filter")
}

// The lines of a log that makes little sense, with names that are wide, long or unsafe to print.
type Odd = go | fed | wide | long | escape

fn odd_line(at: log.Millis, name: Odd, level: log.Level) -> Text {
  signal = match name {
    :go | :fed => name.name
    :wide => "送り"
    :long => "x".repeat(300)
    :escape => "\x1b[2J"
  }

  "{at / 1000}.{(at % 1000).zero_pad(3)} {signal} {level.name}"
}

test "any log, keys and size can be drawn, and only a, y or Y decides anything" (
  lines: List<(log.Millis, Odd, log.Level)>,
  is_sorted: Bool,
  choices: List<u8>,
  size: (u8, u8),
  has_stations: Bool,
  has_ignored: Bool,
) {
  ordered = if is_sorted { lines.sorted_by(line => line.0) } else { lines }
  odd_log = ordered.map(((at, name, level)) => odd_line(at, name, level)).join("\n")
  odd_stations = "\x1b[2J: fed, \x1b*; 送り: go, 送*; {"y".repeat(300)}: x*, clamped"
  odd_ignored = "fed, \x1b*, 送*, {"y".repeat(300)}"
  var machine = press(
    odd_log,
    9s,
    if has_stations { odd_stations[..] } else { none },
    if has_ignored { odd_ignored[..] } else { none },
  )
  var open = Screen((Int(size.0), Int(size.1) % 40))
  keys = [
    "1",
    "2",
    "3",
    "4",
    "5",
    "6",
    "a",
    "y",
    "Y",
    "n",
    "w",
    "l",
    "z",
    "s",
    "\r",
    up,
    left,
    home,
  ]
  for choice in choices.first_items(20) {
    key = keys[Int(choice) % keys.size]
    open.decisions.clear()
    expect not open.frame(machine, key).contains("\x1b")
    decision = open.decisions.last() else continue
    expect key == "y" or key == "Y" or key == "a"
    approved = machine.whole_approvals
    machine.relearn(match decision {
      :approve(one) => approved + [one]
      :withdraw(one) => approved.filter(kept => kept != one)
    })
  }
}
