// An ignored signal, on every page and in every question.
import ./app { Page }
import ./keyboard { home, left }
import ./monitor { Monitor }
import ./samples { history_of, press_log, stations_of }
import ./screens { decisions, listed_as_lost, rows_of, screen }

// A press's cycle in which a lamp comes on after the feed, and goes off at the end.
fn lit_log(second: Int, lit: Int = 700) -> Text {
  press_log(second).replace("fed on\n", "fed on\n{second}.{lit} lamp on\n")
    + "{second + 1}.9 lamp off\n"
}

// The lamp is ignored, though it's in the two approved cycles. These lines come after them.
fn lit_press(lines: Str, stations: Str? = none) -> Monitor {
  taught = history_of("{lit_log(0)}{lit_log(2)}4 go on")
  seen = history_of("{lit_log(0)}{lit_log(2)}{lines}", ignoring: "lamp")
  Monitor.new(seen, [taught.cycle(0), taught.cycle(1)], stations.map(file => stations_of(file)))
}

test "an ignored signal isn't awaited or timed from, though every approved cycle has it" {
  var machine = lit_press("4 go on; 4.1 go off; 4.4 clamped on; 4.5 fed on")
  machine.set_silence(9s)
  shown = screen(machine, "{each(Page.all).key}").replace("\nIgnoring lamp\n", "\n")
  expect shown.contains("punched on usually comes 500 ms after fed on. It has been 9.00 s.")
  expect shown.contains("1 signal overdue") and not shown.words().has("lamp")
}

test "an ignored signal that's late or out of order is no fault, and is saved with its cycle" {
  lines = each(
    "{press_log(4)}5.8 lamp on; 5.9 lamp off",
    "4.000 go on; 4 lamp on; 4 lamp off; {press_log(4)}",
  )
  machine = lit_press("{lines}; 6 go on")
  expect rows_of(screen(machine, "2")).has("3 4.000 2.00 s normal")
  expect decisions(machine, "{left}a") == [:approve(machine.seen.whole_cycle(2))]
  expect machine.seen.whole_cycle(2).times.has(samples.step("lamp on"))
}

test "a cycle that lacks only ignored changes is normal, but only Y approves it" {
  machine = lit_press("{press_log(4)}6 go on")
  expect screen(machine, left).contains("Cycle 3 began at 4.000  normal")

  asking = screen(machine, "{left}a")
  expect asking.contains("Approve this cycle?")
    and asking.contains("It has 0 faults, and 2 changes")
  expect listed_as_lost(asking) == ["lamp on", "lamp off"] and asking.contains("without --ignore")
  expect decisions(machine, "{left}a{each("", "y", "nY")}").is_empty()
  expect decisions(machine, "{left}aY") == [:approve(machine.seen.whole_cycle(2))]
}

test "the question about a faulty cycle lists the ignored changes that it lacks last" {
  unpunched = press_log(4).lines().filter(line => not line.contains("punched")).join(";")
  asking = screen(lit_press("{unpunched}; 6 go on"), "{left}a")
  expect asking.contains("Approve a faulty cycle?") and asking.contains("It has 1 fault, and 4")
  expect listed_as_lost(asking) == ["punched on", "punched off", "lamp on", "lamp off"]
}

test "a withdrawal is of the reference's whole cycle, from either list" {
  machine = lit_press("4 go on")
  expect rows_of(screen(machine, "2")).has("1 0.000 2.00 s ✓ approved")
  expect rows_of(screen(machine, "5")).has("0.000 2.00 s 8")
  expect decisions(machine, each("2{home}wy", "5wy")) == [:withdraw(machine.seen.whole_cycle(0))]
}

test "of approved cycles that differ only in ignored signals, w withdraws the same one or the first" {
  approved = [700, 800].map(lit => samples.cycle_of("{lit_log(0, lit)}2 go on"))
  (lit, withdrawn) = each((700, 0), (800, 1), (900, 0))
  machine = Monitor.new(history_of("{lit_log(0, lit)}2 go on", ignoring: "lamp"), approved)
  expect screen(machine, left).contains("✓ approved")
  expect decisions(machine, "{left}wy") == [:withdraw(approved[withdrawn])]
}

test "an ignored signal isn't counted for a station, even one that's only on throughout" {
  old_log = history_of("0 lamp_held on; 0 go on; 1 lamp_old on; 1 a on; 2 go off; 3 go on")
  seen = history_of("0 lamp_new on", ignoring: "lamp_*")
  rows = rows_of(screen(Monitor.new(seen, [old_log.cycle(0)], stations_of("panel: lamp*")), "6"))
  expect rows.has("panel 0 signals") and rows.has("shared 2 signals")
  expect rows.has("lamp* matches no signal.")
}

test "an ignored signal that's shared doesn't order two stations" {
  machine = lit_press("4 go on", stations: "feed: fed; punch: punched")
  expect screen(machine, "4").contains("punched on comes 600 ms after clamped on")
}

test "an ignored signal isn't listed as slowing" {
  wearing = List.filled_by(40, at => press_log(2 * at, clamped: 400 + 5 * at)).join("")
  approved = [0, 39].map(index => history_of("{wearing}80 go on").cycle(index))
  (ignoring, is_listed) = each(("lamp", true), ("clamped", false))
  shown = screen(Monitor.new(history_of("{wearing}80 go on", ignoring), approved), "3")
  expect shown.contains("clamped on takes") == is_listed
  expect shown.contains("No movement has been gradually slowing.") != is_listed
}
