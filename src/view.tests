// A Session runs the view with no terminal.
import ./samples { history_of, press_log }

// Two cycles with their movements in either order, which are approved, and then these lines.
fn press(lines: Str, silence: Duration = 0s) -> Monitor {
  both = "{press_log(0)}{press_log(2, clamped: 600)}"
  taught = history_of("{both}4 go on")
  var machine = Monitor.new(history_of("{both}{lines}"), [taught.cycle(0), taught.cycle(1)])
  machine.set_silence(silence)
  machine
}

fn screen(machine: Monitor) -> Text {
  var session = ui.Session.new((120, 24))
  session.render((edit provider) => with ui.View = edit provider { show(machine) }).text()
}

test "while the machine runs, the screen says what may come next" {
  shown = screen(press("4 go on; 4.1 go off"))
  expect shown.contains("Running cycle 3") and shown.contains("Awaiting clamped on, fed on")
}

test "in a stall, it names the overdue signal, and none that wait for it" {
  shown = screen(press("4 go on; 4.1 go off; 4.4 clamped on", silence: 9s))
  expect shown.contains("STALLED in cycle 3: 1 signal overdue")
  expect shown.contains("fed on usually comes 400 ms after go off. It has been 9.30 s.")
  expect not shown.contains("punched on")
}

test "a lamp that goes on blinking doesn't hide a stall" {
  shown = screen(press("4 go on; 4.1 go off; 4.4 clamped on; 5 lamp on; 6 lamp off; 7 lamp on"))
  expect shown.contains("STALLED") and shown.contains("fed on usually comes")
}

test "it says if the signal is stuck, if the machine may be idle, or if a line was unreadable" {
  expect screen(press("3.9 fed on; 4 go on; 4.1 go off", silence: 9s)).contains("It's on already")
  expect screen(press("", silence: 9s)).contains("It starts the next cycle")

  damaged = screen(press("4 go on; 4.1 go of", silence: 9s))
  expect damaged.contains("Line 18 of the log is unreadable, and may be the signal.")
  expect damaged.contains("The log has 1 unreadable line. The last is line 18.")
}

test "nothing is blamed without a running cycle or an approved one" {
  expect screen(press("4 go on; 1 go off", silence: 9s))
    .contains("Awaiting go on, which starts one.")
  expect screen(Monitor.new(history_of("0 go on"), [])).contains("Nothing is learned yet")
}
