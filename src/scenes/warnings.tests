// Switches that flicker, and signals that should always be on.
import server/scenarios { HostProcess, read_file, write_file }
import /src/main { run_scene }
import /src/keyboard { left }
import /src/samples { log_of }
import ./harness { box, draws, open_monitor, screen, shows, shows_row, teach }
import ./machines { air_is_on, bottler, bottler_log, heartbeat, rest_of_fourth, two_stations }

const index_is_overdue = "index on usually comes 200 ms after cap_done on. It has been 13.40 s."

test "a switch that flickered is pointed out, unless it held for half its time or is on again"
    with scenarios {
  (lines, warning) = each(
    ("16.603 cap_done off\n", " cap_done was on for only 3 ms, and is off again."),
    ("16.849 cap_done off\n", " cap_done was on for only 249 ms, and is off again."),
    ("16.850 cap_done off\n", ""),
    ("16.603 cap_done off\n16.606 cap_done on\n", ""),
  )

  run_scene(() => {
    teach(bottler_log("16.400 fill_done on\n16.600 cap_done on\n{lines}{heartbeat}"))
    app = open_monitor()
    expect shows(app, "STALLED in cycle 4: 1 signal overdue")
    expect box(app) == "{index_is_overdue}{warning}"
  })
}

test "a flicker is pointed out though the overdue change isn't timed from it, unless it's ignored"
    with scenarios {
  run_scene(() => {
    teach(bottler_log("16.400 fill_done on\n16.403 fill_done off\n16.600 cap_done on\n{heartbeat}"))
    for app in [open_monitor(two_stations), open_monitor()] {
      expect shows(app, "STALLED in cycle 4: 1 signal overdue")
      expect box(app) == "{index_is_overdue} fill_done was on for only 3 ms, and is off again."
    }

    expect box(open_monitor(ignoring: "fill_done")) == index_is_overdue
  })
}

test "a switch that flickered off is pointed out too" with scenarios {
  run_scene(() => {
    teach(bottler_log("{log_of(16_000, bottler[4..8])}16.903 fill_valve on\n{heartbeat}"))
    app = open_monitor()
    expect shows(app, "STALLED in cycle 4: 1 signal overdue")
    expect box(app)
      == "cap_valve off usually comes 50 ms after fill_valve off. It has been 13.10 s. "
        + "fill_valve was off for only 3 ms, and is on again."
    expect shows_row(app, "Cycle 4 began at 16.000 ! fill_valve on #2 is in no approved cycle")
  })
}

// The air's track in the chart, with each run of a glyph cut to one.
fn air_track(app: HostProcess) -> Text? {
  rows =
    screen(app).lines().filter(line => not line.starts_with("│") and not line.contains("began"))
  row = try rows.first_where(line => line.contains(" air_ok "))
  var glyphs = (try row.words().last()).char_list()
  glyphs.dedup()
  glyphs.map(glyph => "{glyph}").join("")
}

test "a signal that was on throughout every approved cycle is drawn as normally on" with scenarios {
  run_scene(() => {
    teach(air_is_on + bottler_log(rest_of_fourth([(500, "air_ok off"), (1200, "air_ok on")])))
    app = open_monitor()
    app.type_text(left)
    expect shows_row(
      app,
      "Cycle 4 began at 16.000 ! air_ok off is in no approved cycle, and 1 more",
    )
    expect air_track(app) == "▅!▂!▅"
  })
}

// The air goes off at the end of cycle 4, and cycle 5 stops after `cap_valve on`.
fn lost_air_log() -> Text {
  fourth = "{log_of(16_000, bottler[4..])}17.800 air_ok off\n"
  air_is_on + bottler_log("{fourth}{log_of(18_000, bottler[..4])}{heartbeat}")
}

const air_is_off = "air_ok is off, though it was on throughout every approved cycle."
const fill_is_overdue = "fill_done on usually comes 250 ms after cap_valve on. It has been 11.85 s."

test "air that dropped in an earlier cycle is shown in a stall, if the log says so" with scenarios {
  run_scene(() => {
    teach(lost_air_log())
    (app, ignoring) = (open_monitor(), open_monitor(ignoring: "air_ok"))
    expect shows(app, "STALLED in cycle 5: 1 signal overdue")
    expect box(app) == "{fill_is_overdue} {air_is_off}"
    expect air_track(app) == "▂·"
    expect box(ignoring) == fill_is_overdue and screen(ignoring).count("air_ok") == 1
    expect shows_row(ignoring, "Ignoring air_ok")

    lines = (read_file("m.log") else panic("it was written")).lines()
    write_file("m.log", lines.filter(line => not line.contains("air_ok")).join("\n"))
    unaware = open_monitor()
    expect box(unaware) == fill_is_overdue and not screen(unaware).contains("air_ok")
  })
}

test "air that dropped is drawn with its own station, and is warned of with any" with scenarios {
  run_scene(() => {
    teach(lost_air_log())
    app = open_monitor("{two_stations}supply: air_*\n")
    stall = "[filler] fill_done on usually comes 300 ms after fill_valve on. It has been 11.90 s. "
      + "[capper] cap_done on usually comes 450 ms after cap_valve on. It has been 11.85 s. "
      + air_is_off

    app.type_text("s")
    expect draws(app, "cycle fill_valve fill_done index") and box(app) == stall
    app.type_text("ss")
    expect draws(app, "cycle index air_ok") and box(app) == stall
    app.type_text("6")
    expect shows_row(app, "supply 1 signal done")
  })
}

test "air isn't taken to be always on while a cycle in which it dropped is approved"
    with scenarios {
  run_scene(() => {
    teach(lost_air_log())
    app = open_monitor()
    app.type_text("{left}a")
    expect shows(app, "It has 1 fault:") and shows(app, "│ ! air_ok off is in no approved cycle")
    app.type_text("y")
    expect shows(app, "Approved the cycle that began at 16.000.")
    expect shows(app, "Cycle 5 began") and box(app) == fill_is_overdue
    expect not screen(app).contains("air_ok")

    app.type_text("{left}wyl")
    expect shows(app, "Withdrew the cycle that began at 16.000.") and shows(app, "Cycle 5 began")
    expect box(app) == "{fill_is_overdue} {air_is_off}" and air_track(app) == "▂·"
  })
}
