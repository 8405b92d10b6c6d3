// These tests run the real main on a simulated machine, where waiting takes no time. They
// cover starting, stopping and following the log, and src/scenes has a file for each other subject.
import json
import server/scenarios { consistently, remove_file, start_command, wait, write_file }
import ./keyboard { home }
import ./samples { history_of, press_log }
import ./scenes/harness { box, open_monitor, refusal, saved_beginnings, screen, shows }
import ./scenes/machines { bottler_log, heartbeat }

pub fn run_scene(scene: fn()) { scenarios.run(main, autostart: false, scene) }

// Writes a reference that has one cycle of the press.
fn write_reference() {
  approved = json.encode(history_of("{press_log(0)}2 go on").cycle(0).times)
  write_file(
    "normal.json",
    `{"start":"go on","cycles":[{"began":"0.000","progress":"finished","times":` + approved + "}]}",
  )
}

test "q quits, and Ctrl-C isn't a success" with scenarios {
  (key, exit_code) = each(("q", 0), ("\x03", 130))
  run_scene(() => {
    write_file("m.log", "")
    app = start_command("m.log normal.json --start 'go on'", has_terminal: true)
    expect shows(app, "Awaiting go on")
    app.type_text(key)
    expect app.wait_for_exit(1s) == exit_code
  })
}

test "a stall is named when the log falls silent, and is over when the signal comes"
    with scenarios {
  run_scene(() => {
    write_reference()
    write_file("m.log", "10 go on\n")
    app = start_command("m.log normal.json", has_terminal: true)
    expect shows(app, "Running cycle 1")
    expect shows(app, "go off usually comes 100 ms after go on")

    write_file("m.log", "10 go on\n12 go off\n")
    expect shows(app, "Awaiting clamped on")

    remove_file("m.log")
    expect shows(app, "Can't read the log")
    expect consistently(2s, () => not screen(app).contains("STALLED"))
  })
}

test "a machine that stopped before the monitor started is stalled at once" with scenarios {
  run_scene(() => {
    write_reference()
    write_file("m.log", "10 go on\n")
    wait(10m)
    expect shows(start_command("m.log normal.json", has_terminal: true), "It has been 10 min")
  })
}

test "--log-delay gives the logger time" with scenarios {
  run_scene(() => {
    write_reference()
    write_file("m.log", "10 go on\n")
    app = start_command("m.log normal.json --log-delay 3s", has_terminal: true)
    expect consistently(3s, () => not screen(app).contains("STALLED"))
    expect shows(app, "STALLED")
  })
}

test "it says why it can't start" with scenarios {
  run_scene(() => {
    expect refusal("m.log normal.json").contains("--start")
    write_reference()
    expect refusal("m.log normal.json").contains("can't read the log")
    write_file("m.log", "0 go on\n")
    expect refusal("m.log normal.json").contains("can't use the terminal")
    expect refusal("m.log normal.json --start 'go off'").contains("go on")
    expect refusal("normal.json m.log --start 'go on'").contains("can't use the reference")
  })
}

test "a log may have dates, commas, names with spaces and CR LF" with scenarios {
  lines = bottler_log("16.400 fill_done on\n{heartbeat}").lines().map(line => {
    [second, signal, level] = line.words().list() else panic("a line has three fields")
    digit = if level == "on" { 1 } else { 0 }
    "2027-01-09T08:15:{second}Z, {signal.replace("_", " ")}, {digit}\r\n"
  })

  run_scene(() => {
    write_file("m.log", lines.join(""))
    app = open_monitor("filler: fill *\ncapper: cap *\n", start: "cycle on")
    app.type_text("2{home}aaa1l")
    expect shows(app, "Approved the cycle that began at 2027-01-09T08:15:14.000Z.")
    expect saved_beginnings().size == 3
    expect shows(app, "Cycle 4 began at 2027-01-09T08:15:16.000Z")
    expect box(app)
      == "[capper] cap done on usually comes 450 ms after cap valve on. It has been 13.85 s."
  })
}
