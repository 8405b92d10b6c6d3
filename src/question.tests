import ./keyboard { down, home, left, up }
import ./samples { history_of, press_log }
import ./screens { decisions, listed_as_lost, mixed_history, press, screen, scrolled, typed }

test "a faulty cycle is approved only after its faults are shown, and y is pressed" {
  machine = mixed_history()
  asking = screen(machine, "2{up}a")
  expect asking.contains("Approve a faulty cycle?")
    and asking.contains("clamped on came 600 ms late")
  expect decisions(machine, "2{up}a{each("", "aaa", "\r", " ", "ny")}").is_empty()
  expect decisions(machine, "2{up}ay") == [:approve(machine.seen.cycle(3))]
}

test "n or Escape closes the question" {
  machine = mixed_history()
  expect screen(machine, "2{up}a{each("n", "\x1b")}") == screen(machine, "2{up}")
}

test "the question counts the faults, and begins with the first five" {
  strays = List.filled_by(7, at => "5.6 stray_{at} on").join(";")
  asking = screen(press("{press_log(4)}{strays}; 6 go on"), "{left}a")
  expect asking.contains("! stray_4 on is in no approved cycle")
    and asking.contains("It has 7 faults")
  expect not asking.contains("! stray_5") and asking.contains("y yes")
}

test "a jam that follows several harmless faults can be read before it's approved" {
  strays = List.filled_by(6, at => "4.2 stray_{at} on").join(";")
  jam = "4.4 clamped on; 4.5 fed on; 95 punched on; 95.5 clamped off; 95.5 fed off"
  machine = press("4 go on; 4.1 go off; {strays}; {jam}; 95.5 punched off; 96 go on")
  expect screen(machine, "{left}a{down.repeat(6)}").contains("! punched on came 1 min 30 s late")
}

test "Down brings every fault into the question, which keeps its warning and keys" {
  (count, size) = (each(1, 5, 6, 9, 30), each((80, 24), (50, 12)))
  strays = List.filled_by(count, at => "5.6 stray_{at} on").join(";")
  machine = press("{press_log(4)}{strays}; 6 go on")
  frames = scrolled(machine, "{left}a", size, count)
  for shown in frames {
    expect shown.contains("count as normal") and shown.contains("y yes")
  }

  seen = frames.join("")
  for at in 0..count {
    expect seen.contains("│ ! stray_{at} on is in no approved cycle")
  }
}

test "Down brings every fault and lost change into the question, which keeps its warning and keys" {
  (strays, skipped, size) = (each(0, 30), each(1, 11, 12, 40), each((80, 24), (50, 14)))
  padding = each("", "x".repeat(100))
  pressed = List.filled_by(skipped, at => "{at + 1} {padding}cup_{at} on;").join("")
  strayed = List.filled_by(strays, at => "99 stray_{at} on;").join("")
  seen = history_of("0 go on; {pressed} 50 go off; 51 go on; {strayed} 101 go off; 102 go on")
  machine = Monitor.new(seen, [seen.cycle(0)])

  rows = strays + skipped * (if padding.is_empty() { 1 } else { 4 }) + 4
  frames = scrolled(machine, "2{up}a", size, rows)
  for shown in frames {
    expect shown.contains("and {skipped} change") and shown.contains("could no longer be named")
    expect shown.contains("Only a capital Y approves.") and shown.contains("shift+y yes")
  }

  read = frames.join("")
  for at in 0..strays { expect read.contains("│ ! stray_{at} on") }
  for at in 0..skipped { expect read.contains("cup_{at} on would") }
}

// A cycle pulses each of two signals up to twice, and may be slow about it.
type Pulses = Int where 0 <= it <= 2

data Pulsing { a: Pulses, b: Pulses, is_slow: Bool }

fn pulsing_log(cycles: [Pulsing]) -> Text {
  var lines = "", second = 0
  for one in cycles {
    changes = ["go on", "go off"]
      + List.filled_by(2 * one.b, at => "b {1 - at % 2}")
      + List.filled_by(2 * one.a, at => "a {1 - at % 2}")
    for change in changes {
      lines.add("{second} {change}\n")
      second += if one.is_slow { 2 } else { 1 }
    }
  }

  "{lines}{second} go on"
}

test "whichever cycles are approved in turn, just the listed changes stop being awaited, by Y" (
  cycles: [Pulsing; 4],
  ignores_a: Bool,
) {
  // `plain` is a run that ignores nothing, with the same reference.
  var plain = Monitor.new(history_of(pulsing_log(cycles)), [])
  var machine = Monitor.new(history_of(pulsing_log(cycles), if ignores_a { "a" } else { none }), [])
  for index in 0..cycles.size {
    (one, asking) = (plain.seen.cycle(index), "2{home}{down.repeat(index)}a")
    (shown, unasked) = typed(machine, asking)
    (by_small, by_capital) = (decisions(machine, "{asking}y"), decisions(machine, "{asking}Y"))

    before = plain.usual.schedule().map(((_, step)) => copy step)
    plain.relearn(plain.whole_approvals + [one])
    machine.relearn(plain.whole_approvals)
    lost = before.filter(step => not plain.usual.timings.has(step)).map(step => "{step}")

    if lost.is_empty() {
      expect by_small == [:approve(one)] and by_capital == unasked
    } else {
      expect by_small.is_empty() and by_capital == [:approve(one)]
    }

    expect listed_as_lost(shown) == lost
  }
}
