import ./samples { history_of, press_log }
import ./screens { mixed_history, press, ram_with_bystander, rows_of, screen }

test "the history has a verdict on each cycle" {
  rows = rows_of(screen(mixed_history(), "2"))
  expect rows.has("2 2.000 2.00 s ✓ approved") and rows.has("3 4.000 2.00 s normal")
  expect rows.has("4 6.000 2.00 s ! punched on came before clamped on, and 1 more")
  expect rows.has("5 8 0 ms unfinished")
}

test "both lists show the whole of the time that a cycle began, whatever the latest one's is" {
  began = each("86400.125", "2027-01-09T08:15:02.123456789+01:00")
  seen = history_of("{began} go on; 9999999999 go off; 9999999999 go on; 0 go off; 0 go on")
  machine = Monitor.new(seen, [seen.cycle(0)])
  expect screen(machine, each("2", "5")).contains("{began} ")
}

test "the order page says what each step follows, and by how long" {
  shown = screen(press(""), "4")
  expect shown.contains("go on comes at the start")
  expect shown.contains("clamped on comes 300 ms to 500 ms after go off")
  expect shown.contains("punched on comes 400 ms to 500 ms after clamped on and fed on")
}

test "the order page names the direct predecessor, though it's a bystander" {
  machine = Monitor.new(history_of("0 go on; 1 valve on; 2 lamp on"), ram_with_bystander())
  expect screen(machine, "4").contains("ram on comes 100 ms to 1.00 s after lamp on")
}

test "the slowing page lists a worn movement, or says why there's none" {
  wearing = List.filled_by(40, at => press_log(4 + 2 * at, clamped: 400 + 5 * at)).join("")
  shown = screen(press("{wearing}84 go on"), "3")
  expect shown.contains("Slowing (1)")
    and shown.contains("clamped on takes 54% longer after go off")
  expect shown.contains("▁▂▄▆▇ 310 ms → 345 ms → 390 ms → 435 ms → 480 ms, over 42 cycles")

  expect screen(press(""), "3").contains("It takes 35 cycles to see a trend, and the log has 1.")
}
