import ./keyboard { left }
import ./samples { history_of, stations_of }
import ./screens { press, rows_of, screen, scrolled }

test "without stations, their page says how to give them" {
  expect screen(press(""), "6").contains("start with --stations FILE")
  expect rows_of(screen(press("4 go on", stations: ""), "6"))
    .has("shared 4 signals awaiting go off")
}

test "in a stall, a station that's still in time is awaiting, whichever cycle is picked" {
  machine = press("4 go on; 4.1 go off", 800ms, "clamp: clamped; feed: fed; spare: none")
  rows = rows_of(screen(machine, each("6", "{left}6")))
  expect rows.has("clamp 1 signal awaiting clamped on") and rows.has("feed 1 signal overdue fed on")
  expect rows.has("spare 0 signals done") and rows.has("shared 2 signals waiting")
}

test "a station's state is blank without a running cycle or an approved one" {
  machine = each(
    press("4 go on; 1 go off", 9s, "feed: fed"),
    Monitor.new(history_of("0 go on; 1 fed on"), [], stations_of("feed: fed")),
  )

  expect rows_of(screen(machine, "6")).has("feed 1 signal")
}

test "signals count from the log and the approved cycles, and a pattern that loses isn't listed" {
  old_log = history_of("0 a_held on; 0 go on; 1 a_old on; 1 a_both on; 2 go off; 3 go on")
  given = stations_of("a: a_*, a_held, a_old; loser: a*; shared: b")
  machine = Monitor.new(history_of("0 a_new off; 0 a_both off"), [old_log.cycle(0)], given)
  rows = rows_of(screen(machine, "6"))
  expect rows.has("a 4 signals") and rows.has("loser 0 signals") and rows.has("shared 1 signal")
  expect rows.filter(row => row.contains("matches")) == ["b matches no signal."]
}

test "Down brings all of the stations page into sight at 80 by 24, under a full stall's box" {
  long = "a_very_long_name_for_the_station_that_caps"
  cups = List.filled_by(90, at => "1 suction_cup_{at}_is_down on").join(";")
  approved = samples.cycle_of("0 go on; {cups}; 2 go off; 3 go on")
  others = List.filled_by(20, at => "station_{at}: {"x".repeat(90)}_{at}").join(";")
  var machine =
    Monitor.new(history_of("0 go on; ?"), [approved], stations_of("{long}: s*; {others}"))
  machine.set_silence(9s)

  frames = scrolled(machine, "6", (80, 24), 90 + 21 + 2 * 20)
  for shown in frames { expect shown.contains("6 Stations") }

  page = frames.join("\n").lines().filter(line => not line.starts_with("│")).join("\n")
  expect not page.contains("…") and page.contains(long[..24]) and page.contains(long[24..])
  for at in 0..90 { expect page.contains("suction_cup_{at}_is_down") }
  for at in 0..20 {
    expect page.contains("station_{at} ") and page.contains("x_{at} match")
  }
}
