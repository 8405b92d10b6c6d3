// These tests run the real main on a simulated machine, where waiting takes no time.
import json
import server/scenarios {
  HostProcess, consistently, read_file, remove_file, start_command, wait, write_file,
}
import ./keyboard { down, home, left }
import ./samples { history_of, log_of, press_log }
import ./scenes/harness {
  box, open_monitor, refusal, saved_beginnings, screen, shows, shows_row, teach,
}
import ./scenes/machines {
  air_is_on, bottler, bottler_log, heartbeat, rest_of_fourth, two_stations,
}

pub fn run_scene(scene: fn()) { scenarios.run(main, autostart: false, scene) }

// Writes a reference that has one cycle of the press.
fn write_reference() {
  approved = json.encode(history_of("{press_log(0)}2 go on").cycle(0).times)
  write_file(
    "normal.json",
    `{"start":"go on","cycles":[{"began":"0.000","progress":"finished","times":` + approved + "}]}",
  )
}

test "q quits, and Ctrl-C isn't a success" with scenarios {
  (key, exit_code) = each(("q", 0), ("\x03", 130))
  run_scene(() => {
    write_file("m.log", "")
    app = start_command("m.log normal.json --start 'go on'", has_terminal: true)
    expect shows(app, "Awaiting go on")
    app.type_text(key)
    expect app.wait_for_exit(1s) == exit_code
  })
}

test "a stall is named when the log falls silent, and is over when the signal comes"
    with scenarios {
  run_scene(() => {
    write_reference()
    write_file("m.log", "10 go on\n")
    app = start_command("m.log normal.json", has_terminal: true)
    expect shows(app, "Running cycle 1")
    expect shows(app, "go off usually comes 100 ms after go on")

    write_file("m.log", "10 go on\n12 go off\n")
    expect shows(app, "Awaiting clamped on")

    remove_file("m.log")
    expect shows(app, "Can't read the log")
    expect consistently(2s, () => not screen(app).contains("STALLED"))
  })
}

test "a machine that stopped before the monitor started is stalled at once" with scenarios {
  run_scene(() => {
    write_reference()
    write_file("m.log", "10 go on\n")
    wait(10m)
    expect shows(start_command("m.log normal.json", has_terminal: true), "It has been 10 min")
  })
}

test "--log-delay gives the logger time" with scenarios {
  run_scene(() => {
    write_reference()
    write_file("m.log", "10 go on\n")
    app = start_command("m.log normal.json --log-delay 3s", has_terminal: true)
    expect consistently(3s, () => not screen(app).contains("STALLED"))
    expect shows(app, "STALLED")
  })
}

test "it says why it can't start" with scenarios {
  run_scene(() => {
    expect refusal("m.log normal.json").contains("--start")
    write_reference()
    expect refusal("m.log normal.json").contains("can't read the log")
    write_file("m.log", "0 go on\n")
    expect refusal("m.log normal.json").contains("can't use the terminal")
    expect refusal("m.log normal.json --start 'go off'").contains("go on")
    expect refusal("normal.json m.log --start 'go on'").contains("can't use the reference")
  })
}

test "an ignored lamp is no fault, isn't drawn, and is approved with no question" with scenarios {
  run_scene(() => {
    teach(bottler_log(rest_of_fourth([(200, "lamp on"), (700, "lamp off")])))
    taught = read_file("normal.json") else panic("it was saved")
    (app, plain) = (open_monitor(ignoring: "lamp"), open_monitor())
    plain.type_text(left)
    expect shows_row(plain, "Cycle 4 began at 16.000 ! lamp on is in no approved cycle, and 1 more")
    expect not screen(plain).contains("Ignoring")

    app.type_text(left)
    expect shows_row(app, "Cycle 4 began at 16.000 normal") and shows_row(app, "Ignoring lamp")
    tracks = screen(app).lines().filter(line => line.contains("··"))
    expect tracks.filter_map(row => row.words().first()).join(" ")
      == "cycle fill_valve cap_valve fill_done cap_done index"
    app.type_text("a")
    expect shows(app, "Approved the cycle that began at 16.000.")

    // The option isn't remembered, and the same approval without it saves the very same file.
    later = open_monitor()
    later.type_text(left)
    expect shows(later, "✓ approved") and shows(later, " lamp ")
    saved = read_file("normal.json")
    write_file("normal.json", taught)
    plain.type_text("ay")
    expect shows(plain, "Approved the cycle that began at 16.000.")
    expect read_file("normal.json") == saved
  })
}

test "an ignored lamp's lines tell the time in a stall" with scenarios {
  run_scene(() => {
    teach(bottler_log("16.400 fill_done on\n29.500 lamp on\n30.000 lamp off\n"))
    app = open_monitor(ignoring: "lamp")
    expect shows(app, "STALLED in cycle 4: 1 signal overdue")
    expect box(app) == "cap_done on usually comes 200 ms after fill_done on. It has been 13.60 s."
  })
}

test "only what a pattern matches is ignored, and one may be repeated or match nothing"
    with scenarios {
  run_scene(() => {
    added = [(200, "lamp_red on"), (210, "lamp_green on"), (220, "horn on"), (230, "horn2 on")]
    teach(bottler_log(rest_of_fourth(added)))
    app = open_monitor(ignoring: "lamp*, horn, horn, bell")
    app.type_text(left)
    expect shows_row(app, "Cycle 4 began at 16.000 ! horn2 on is in no approved cycle")
    expect shows_row(app, "Ignoring lamp*, horn, horn, bell")
  })
}

test "the stations page doesn't count an ignored signal, or let a pattern match it" with scenarios {
  run_scene(() => {
    teach(bottler_log("16.200 cap_lamp on\n16.250 lamp on\n"))
    with_a_panel = "{two_stations}panel: lamp\n"
    plain = open_monitor(with_a_panel)
    plain.type_text("6")
    expect shows_row(plain, "capper 3 signals awaiting cap_done on")
    expect shows_row(plain, "panel 1 signal done") and not screen(plain).contains("matches")

    app = open_monitor(with_a_panel, ignoring: "cap_lamp, lamp")
    app.type_text("6")
    expect shows_row(app, "capper 2 signals awaiting cap_done on")
    expect shows_row(app, "panel 0 signals done") and shows_row(app, "lamp matches no signal.")
  })
}

test "patterns that can't be ignored are refused at once, whoever gives the start" with scenarios {
  (patterns, reason) = each(
    ("lamp,", "a pattern is empty"),
    ("", "a pattern is empty"),
    ("*_lamp", "a * can only end a pattern"),
    ("cycle", "a pattern matches cycle, whose change starts each cycle"),
    ("c*", "a pattern matches cycle, whose change starts each cycle"),
  )

  run_scene(() => {
    teach(bottler_log(""))
    saved = read_file("normal.json")
    for start in ["--start 'cycle on'", ""] {
      message = refusal("m.log normal.json {start} --ignore '{patterns}'")
      expect message.contains("can't ignore") and message.contains(reason)
    }

    expect read_file("normal.json") == saved
  })
}

test "the Cycle page says what's ignored before there's a cycle" with scenarios {
  run_scene(() => {
    write_file("m.log", "")
    expect shows_row(open_monitor(ignoring: " lamp* ,horn", start: "go on"), "Ignoring lamp*, horn")
  })
}

test "a signal that one run ignores is awaited by the next, though the file was made again"
    with scenarios {
  run_scene(() => {
    teach(bottler_log(rest_of_fourth()))
    app = open_monitor(ignoring: "cap_done")
    expect shows(app, "Ignoring cap_done")
    remove_file("normal.json")
    app.type_text("{left}a5wy")
    expect shows(app, "Withdrew the cycle that began at 10.000.")
    expect saved_beginnings() == ["12.000", "14.000", "16.000"]

    // If an ignored signal is what sticks, a later one is named in its place.
    write_file("m.log", bottler_log("16.400 fill_done on\n{heartbeat}"))
    expect box(open_monitor(ignoring: "cap_done"))
      .starts_with("index on usually comes 400 ms after fill_done on.")
    expect box(open_monitor()).starts_with("cap_done on usually comes 200 ms")
  })
}

test "monitors that ignore different signals, and approve at once, keep each other's whole cycles"
    with scenarios {
  run_scene(() => {
    write_file("m.log", bottler_log(""))
    first = open_monitor(ignoring: "cap_*", start: "cycle on")
    second = open_monitor(ignoring: "fill_*", start: "cycle on")
    expect shows(first, "Ignoring") and shows(second, "Ignoring")
    first.type_text("2{home}a")
    second.type_text("2{home}{down}a")
    expect shows(first, "Approved the cycle") and shows(second, "Approved the cycle")

    plain = open_monitor()
    plain.type_text("5")
    expect shows_row(plain, "10.000 2.00 s 12") and shows_row(plain, "12.000 2.00 s 12")
  })
}

const index_is_overdue = "index on usually comes 200 ms after cap_done on. It has been 13.40 s."

test "a switch that flickered is pointed out, unless it held for half its time or is on again"
    with scenarios {
  (lines, warning) = each(
    ("16.603 cap_done off\n", " cap_done was on for only 3 ms, and is off again."),
    ("16.849 cap_done off\n", " cap_done was on for only 249 ms, and is off again."),
    ("16.850 cap_done off\n", ""),
    ("16.603 cap_done off\n16.606 cap_done on\n", ""),
  )

  run_scene(() => {
    teach(bottler_log("16.400 fill_done on\n16.600 cap_done on\n{lines}{heartbeat}"))
    app = open_monitor()
    expect shows(app, "STALLED in cycle 4: 1 signal overdue")
    expect box(app) == "{index_is_overdue}{warning}"
  })
}

test "so is one that the overdue change isn't timed from, unless it's ignored" with scenarios {
  run_scene(() => {
    teach(bottler_log("16.400 fill_done on\n16.403 fill_done off\n16.600 cap_done on\n{heartbeat}"))
    for app in [open_monitor(two_stations), open_monitor()] {
      expect shows(app, "STALLED in cycle 4: 1 signal overdue")
      expect box(app) == "{index_is_overdue} fill_done was on for only 3 ms, and is off again."
    }

    expect box(open_monitor(ignoring: "fill_done")) == index_is_overdue
  })
}

// The air's track in the chart, with each run of a glyph cut to one.
fn air_track(app: HostProcess) -> Text? {
  rows =
    screen(app).lines().filter(line => not line.starts_with("│") and not line.contains("began"))
  row = try rows.first_where(line => line.contains(" air_ok "))
  var glyphs = (try row.words().last()).char_list()
  glyphs.dedup()
  glyphs.map(glyph => "{glyph}").join("")
}

test "a signal that was on throughout every approved cycle is drawn as normally on" with scenarios {
  run_scene(() => {
    teach(air_is_on + bottler_log(rest_of_fourth([(500, "air_ok off"), (1200, "air_ok on")])))
    app = open_monitor()
    app.type_text(left)
    expect shows_row(
      app,
      "Cycle 4 began at 16.000 ! air_ok off is in no approved cycle, and 1 more",
    )
    expect air_track(app) == "▅!▂!▅"
  })
}

const fill_is_overdue = "fill_done on usually comes 250 ms after cap_valve on. It has been 11.85 s."

test "air that dropped in an earlier cycle is shown in a stall, if the log says so" with scenarios {
  run_scene(() => {
    fourth = "{log_of(16_000, bottler[4..])}17.800 air_ok off\n"
    teach(air_is_on + bottler_log("{fourth}{log_of(18_000, bottler[..4])}{heartbeat}"))
    (app, ignoring) = (open_monitor(), open_monitor(ignoring: "air_ok"))
    expect shows(app, "STALLED in cycle 5: 1 signal overdue")
    expect box(app)
      == "{fill_is_overdue} air_ok is off, though it was on throughout every approved cycle."
    expect air_track(app) == "▂·"
    expect box(ignoring) == fill_is_overdue and screen(ignoring).count("air_ok") == 1
    expect shows_row(ignoring, "Ignoring air_ok")

    lines = (read_file("m.log") else panic("it was written")).lines()
    write_file("m.log", lines.filter(line => not line.contains("air_ok")).join("\n"))
    unaware = open_monitor()
    expect box(unaware) == fill_is_overdue and not screen(unaware).contains("air_ok")
  })
}
