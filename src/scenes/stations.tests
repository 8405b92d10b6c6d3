// A machine whose stations run independently, as `--stations` says.
import server/scenarios { read_file, remove_file, write_file }
import /src/main { run_scene }
import /src/keyboard { up }
import ./harness { box, draws, open_monitor, refusal, screen, shows, shows_row, teach }
import ./machines { bottler_log, heartbeat, rest_of_fourth, two_stations }

test "the order page goes by the stations, and the same reference serves without them"
    with scenarios {
  run_scene(() => {
    teach(bottler_log(""))
    saved = read_file("normal.json")
    (app, plain) = (open_monitor(two_stations), open_monitor())
    app.type_text("4")
    expect shows_row(app, "cap_valve on comes 100 ms after cycle off")
    expect shows_row(app, "fill_done on comes 300 ms after fill_valve on")
    expect shows_row(app, "cap_done on comes 450 ms after cap_valve on")
    expect shows_row(app, "index on comes 200 ms after fill_done on and cap_done on")

    plain.type_text("4")
    expect shows_row(plain, "cap_done on comes 200 ms after fill_done on")
    expect read_file("normal.json") == saved
  })
}

test "one station may overtake another, and that's approved with no question" with scenarios {
  run_scene(() => {
    teach(bottler_log(rest_of_fourth([(380, "cap_done on")])))
    taught = read_file("normal.json") else panic("it was saved")
    (app, plain) = (open_monitor(two_stations), open_monitor())
    plain.type_text("2{up}")
    expect shows_row(plain, "4 16.000 2.00 s ! cap_done on came before fill_done on")

    app.type_text("2{up}")
    expect shows_row(app, "4 16.000 2.00 s normal")
    app.type_text("a4")
    expect shows(app, "Approved the cycle that began at 16.000.")
    expect shows_row(app, "cap_valve on comes 100 ms after cycle off")

    // The same approval without the stations saves the very same file.
    saved = read_file("normal.json")
    write_file("normal.json", taught)
    plain.type_text("ay")
    expect shows(plain, "Approved the cycle that began at 16.000.")
    expect read_file("normal.json") == saved
  })
}

test "a shared change that overtakes a station's is a fault, with stations or without"
    with scenarios {
  has_stations = each(true, false)
  run_scene(() => {
    teach(bottler_log(rest_of_fourth([(500, "index on")])))
    app = if has_stations { open_monitor(two_stations) } else { open_monitor() }
    app.type_text("2")
    expect shows(app, "2.00 s ! index on came before cap_done on")
  })
}

test "a stations file that can't be used is refused at once" with scenarios {
  second =
    each("capper cap_*", "capper: cap_*,", "capper: *_done", "capper: fill_*", "filler: cap_*")
  run_scene(() => {
    teach(bottler_log(""))
    saved = read_file("normal.json")
    arguments = "m.log normal.json --stations stations"
    expect refusal(arguments).contains(`can't use the stations: "stations": no such file`)

    write_file("stations", "filler: fill_*\n{second}\n")
    expect refusal(arguments).contains("can't use the stations: line 2: ")
    expect read_file("normal.json") == saved
  })
}

test "in a stall, each station's overdue change is named, and timed from its own" with scenarios {
  run_scene(() => {
    teach(bottler_log(heartbeat))
    (app, plain) = (open_monitor(two_stations), open_monitor())
    expect shows(app, "STALLED in cycle 4: 2 signals overdue")
    expect box(app)
      == "[filler] fill_done on usually comes 300 ms after fill_valve on. It has been 13.90 s. "
        + "[capper] cap_done on usually comes 450 ms after cap_valve on. It has been 13.85 s."
    expect box(plain).starts_with("fill_done on usually") and shows(plain, "1 signal overdue")
  })
}

const only_the_cap =
  "[capper] cap_done on usually comes 450 ms after cap_valve on. It has been 13.85 s."

test "a change isn't named while it waits for another station, though the shared one has come"
    with scenarios {
  run_scene(() => {
    teach(bottler_log("16.400 fill_done on\n16.800 index on\n{heartbeat}"))
    expect box(open_monitor(two_stations)) == only_the_cap
  })
}

const nothing_shared = "filler: fill_*, cycle\ncapper: cap_*, index\n"

const filler_ends = "16.400 fill_done on\n16.900 fill_valve off\n17.000 fill_done off\n"

test "the next start waits for every station, though its signal belongs to one" with scenarios {
  run_scene(() => {
    teach(bottler_log("{filler_ends}{heartbeat}"))
    expect box(open_monitor(nothing_shared)) == only_the_cap
  })
}

test "the stations page says what each is doing" with scenarios {
  run_scene(() => {
    teach(bottler_log("16.400 fill_done on\n"))
    app = open_monitor(two_stations)
    app.type_text("6")
    expect shows_row(app, "filler 2 signals waiting")
    expect shows_row(app, "capper 2 signals awaiting cap_done on")
    expect shows_row(app, "shared 2 signals waiting")

    write_file("m.log", bottler_log("16.400 fill_done on\n{heartbeat}"))
    expect shows_row(app, "capper 2 signals overdue cap_done on") and box(app) == only_the_cap
    expect shows_row(app, "filler 2 signals waiting")

    remove_file("m.log")
    expect shows_row(app, "capper 2 signals") and shows_row(app, "shared 2 signals")
  })
}

test "a station that has had all its changes is done, and the next start is shared" with scenarios {
  run_scene(() => {
    teach(bottler_log("{filler_ends}{heartbeat}"))
    app = open_monitor(nothing_shared)
    app.type_text("6")
    expect shows_row(app, "filler 3 signals done") and shows_row(app, "shared 0 signals waiting")
  })
}

test "the stations page counts each signal for its winner, and lists patterns that match none"
    with scenarios {
  run_scene(() => {
    teach(bottler_log(""))
    app = open_monitor("rest: *\ncapper: cap_*, cpa_*, I:1/0\nshared: cycle, index, cap_done\n")
    app.type_text("6")
    expect shows(app, "matches no signal")
    expect screen(app).lines()[4..10].map(line => line.trim()) == [
      "rest    2 signals  awaiting fill_done on",
      "capper  1 signal   waiting",
      "shared  3 signals  waiting",
      "cpa_* matches no signal.",
      "I:1/0 matches no signal.",
      "",
    ]
  })
}

test "s steps the chart through the stations, and the box still covers them all" with scenarios {
  run_scene(() => {
    teach(bottler_log("16.400 fill_done on\n{heartbeat}"))
    app = open_monitor(two_stations)
    app.type_text("s")
    expect draws(app, "cycle fill_valve fill_done index") and shows(app, "Station filler")
    expect box(app) == only_the_cap and shows(app, "s filter") and shows(app, "q quit")

    app.type_text("s")
    expect draws(app, "cycle cap_valve cap_done index") and shows(app, "Station capper")

    app.type_text("s")
    expect draws(app, "cycle fill_valve cap_valve fill_done cap_done index")
    expect not screen(app).contains("Station ")
  })
}
