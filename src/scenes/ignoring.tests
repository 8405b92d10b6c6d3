// Judging the machine without the signals that `--ignore` names.
import server/scenarios { read_file, remove_file, start_command, write_file }
import /src/main { run_scene }
import /src/keyboard { down, home, left }
import ./harness { box, open_monitor, refusal, saved_beginnings, screen, shows, shows_row, teach }
import ./machines { bottler_log, heartbeat, rest_of_fourth, two_stations }

test "an ignored lamp is no fault, isn't drawn, and is approved with no question" with scenarios {
  run_scene(() => {
    teach(bottler_log(rest_of_fourth([(200, "lamp on"), (700, "lamp off")])))
    taught = read_file("normal.json") else panic("it was saved")
    (app, plain) = (open_monitor(ignoring: "lamp"), open_monitor())
    plain.type_text(left)
    expect shows_row(plain, "Cycle 4 began at 16.000 ! lamp on is in no approved cycle, and 1 more")
    expect not screen(plain).contains("Ignoring")

    app.type_text(left)
    expect shows_row(app, "Cycle 4 began at 16.000 normal") and shows_row(app, "Ignoring lamp")
    tracks = screen(app).lines().filter(line => line.contains("··"))
    expect tracks.filter_map(row => row.words().first()).join(" ")
      == "cycle fill_valve cap_valve fill_done cap_done index"
    app.type_text("a")
    expect shows(app, "Approved the cycle that began at 16.000.")

    // The option isn't remembered, and the same approval without it saves the very same file.
    later = open_monitor()
    later.type_text(left)
    expect shows(later, "✓ approved") and shows(later, " lamp ")
    saved = read_file("normal.json")
    write_file("normal.json", taught)
    plain.type_text("ay")
    expect shows(plain, "Approved the cycle that began at 16.000.")
    expect read_file("normal.json") == saved
  })
}

test "an ignored lamp's lines tell the time in a stall" with scenarios {
  run_scene(() => {
    teach(bottler_log("16.400 fill_done on\n29.500 lamp on\n30.000 lamp off\n"))
    app = open_monitor(ignoring: "lamp")
    expect shows(app, "STALLED in cycle 4: 1 signal overdue")
    expect box(app) == "cap_done on usually comes 200 ms after fill_done on. It has been 13.60 s."
  })
}

test "only what a pattern matches is ignored, and one may be repeated or match nothing"
    with scenarios {
  run_scene(() => {
    added = [(200, "lamp_red on"), (210, "lamp_green on"), (220, "horn on"), (230, "horn2 on")]
    teach(bottler_log(rest_of_fourth(added)))
    app = open_monitor(ignoring: "lamp*, horn, horn, bell")
    app.type_text(left)
    expect shows_row(app, "Cycle 4 began at 16.000 ! horn2 on is in no approved cycle")
    expect shows_row(app, "Ignoring lamp*, horn, horn, bell")
  })
}

test "if --ignore is given twice, the last one holds" with scenarios {
  run_scene(() => {
    teach(bottler_log(rest_of_fourth([(200, "lamp on"), (300, "horn on")])))
    arguments = "m.log normal.json --log-delay 1h --ignore lamp --ignore horn"
    app = start_command(arguments, has_terminal: true)
    app.type_text(left)
    expect shows_row(app, "Cycle 4 began at 16.000 ! lamp on is in no approved cycle")
    expect shows_row(app, "Ignoring horn")
  })
}

test "the stations page doesn't count an ignored signal, or let a pattern match it" with scenarios {
  run_scene(() => {
    teach(bottler_log("16.200 cap_lamp on\n16.250 lamp on\n"))
    with_a_panel = "{two_stations}panel: lamp\n"
    plain = open_monitor(with_a_panel)
    plain.type_text("6")
    expect shows_row(plain, "capper 3 signals awaiting cap_done on")
    expect shows_row(plain, "panel 1 signal done") and not screen(plain).contains("matches")

    app = open_monitor(with_a_panel, ignoring: "cap_lamp, lamp")
    app.type_text("6")
    expect shows_row(app, "capper 2 signals awaiting cap_done on")
    expect shows_row(app, "panel 0 signals done") and shows_row(app, "lamp matches no signal.")
  })
}

test "patterns that can't be ignored are refused at once, whoever gives the start" with scenarios {
  (patterns, reason) = each(
    ("lamp,", "a pattern is empty"),
    ("", "a pattern is empty"),
    ("*_lamp", "a * can only end a pattern"),
    ("cycle", "a pattern matches cycle, whose change starts each cycle"),
    ("c*", "a pattern matches cycle, whose change starts each cycle"),
  )

  run_scene(() => {
    teach(bottler_log(""))
    saved = read_file("normal.json")
    for start in ["--start 'cycle on'", ""] {
      message = refusal("m.log normal.json {start} --ignore '{patterns}'")
      expect message.contains("can't ignore") and message.contains(reason)
    }

    expect read_file("normal.json") == saved
  })
}

test "the Cycle page says what's ignored before there's a cycle" with scenarios {
  run_scene(() => {
    write_file("m.log", "")
    expect shows_row(open_monitor(ignoring: " lamp* ,horn", start: "go on"), "Ignoring lamp*, horn")
  })
}

test "a signal that one run ignores is awaited by the next, though the file was made again"
    with scenarios {
  run_scene(() => {
    teach(bottler_log(rest_of_fourth()))
    app = open_monitor(ignoring: "cap_done")
    expect shows(app, "Ignoring cap_done")
    remove_file("normal.json")
    app.type_text("{left}a5wy")
    expect shows(app, "Withdrew the cycle that began at 10.000.")
    expect saved_beginnings() == ["12.000", "14.000", "16.000"]

    // If an ignored signal is what sticks, a later one is named in its place.
    write_file("m.log", bottler_log("16.400 fill_done on\n{heartbeat}"))
    expect box(open_monitor(ignoring: "cap_done"))
      .starts_with("index on usually comes 400 ms after fill_done on.")
    expect box(open_monitor()).starts_with("cap_done on usually comes 200 ms")
  })
}

test "monitors that ignore different signals, and approve at once, keep each other's whole cycles"
    with scenarios {
  run_scene(() => {
    write_file("m.log", bottler_log(""))
    first = open_monitor(ignoring: "cap_*", start: "cycle on")
    second = open_monitor(ignoring: "fill_*", start: "cycle on")
    expect shows(first, "Ignoring") and shows(second, "Ignoring")
    first.type_text("2{home}a")
    second.type_text("2{home}{down}a")
    expect shows(first, "Approved the cycle") and shows(second, "Approved the cycle")

    plain = open_monitor()
    plain.type_text("5")
    expect shows_row(plain, "10.000 2.00 s 12") and shows_row(plain, "12.000 2.00 s 12")
  })
}
