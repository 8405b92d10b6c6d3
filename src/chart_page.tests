import ./keyboard { left }
import ./samples { history_of, press_log, stations_of }
import ./screens { press, screen }

test "a running cycle shows that it's out of order, though the step in between is missing" {
  shown = screen(press("4 go on; 4.1 punched on; 4.2 go off"))
  expect shown.contains("Cycle 3 began at 4  ! punched on came before go off")
}

fn track(shown: Str, signal: Str) -> Text {
  row = shown.lines().first_where(line => line.contains(" {signal} ") and line.contains("··"))
  row else panic("{signal} has no track")
}

test "a stall is drawn on the live cycle, and on no earlier one" {
  stall = "4 go on; 4.1 go off; 4.4 clamped on"
  live = screen(press(stall, silence: 9s))
  expect track(live, "fed").contains("?") and track(live, "fed").starts_with("○")
  expect not track(live, "clamped").contains("?") and track(live, "clamped").starts_with("●")

  for signal in ["go", "clamped", "fed", "punched"] {
    expect track(screen(press(stall, silence: 9s), left), signal)
      == track(screen(press(stall), left), signal)
  }
}

test "z fits a long cycle on the screen" {
  machine = press("4 go on", silence: 60s)
  expect not screen(machine).contains("╷50 s") and screen(machine, "z").contains("╷50 s")
}

test "among a hundred signals, the chart scrolls to the overdue one" {
  changes = List.filled_by(100, at => "{at + 1} lamp_{at + 1} on")
  approved = samples.cycle_of("0 go on; {changes.join(";")}; 101 go off; 102 go on")
  var machine = Monitor.new(history_of("0 go on; {changes[..79].join(";")}"), [approved])
  machine.set_silence(9s)
  expect screen(machine).lines().any(line => line.contains("lamp_80") and line.contains("?"))
}

test "the chart scrolls to the overdue signal of the station that it draws" {
  lamps = List.filled_by(100, at => "{at + 1} lamp_{at + 1} on")
  approved = samples.cycle_of("0 go on; 0.5 ram on; {lamps.join(";")}; 101 go off; 102 go on")
  seen = history_of("0 go on; {lamps[..79].join(";")}")
  var machine = Monitor.new(seen, [approved], stations_of("press: ram; panel: lamp_*"))
  machine.set_silence(9s)
  (keys, signal) = each(("s", "ram"), ("ss", "lamp_80"), ("sss", "ram"))
  expect screen(machine, keys).lines().any(line => line.contains(signal) and line.contains("?"))
}

test "the verdict covers the whole machine, whichever station is drawn" {
  machine = press("{press_log(4, clamped: 1200)}6 go on", stations: "feed: fed; clamp: clamped, go")
  shown = screen(machine, "s{left}")
  expect shown.contains("! punched on came before clamped on") and shown.contains("Station feed")
  expect track(shown, "punched").contains("!")
  expect not shown.contains(" clamped  ") and not shown.contains(" go  ")
}
