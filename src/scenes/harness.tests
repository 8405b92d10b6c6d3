// Ways for a scene to start monitors, and to read their screens and the reference.
import extra/tui
import server/scenarios {
  HostProcess, becomes_true, main_host, run_command, start_command, write_file,
}
import /src/reference
import /src/keyboard { home }

// Writes the log, and approves its first cycles in a monitor that then quits. `keys` approve one.
pub fn teach(log_text: Str, count: Size = 3, keys: Str = "a") {
  write_file("m.log", log_text)
  teacher = start_command("m.log normal.json --start 'cycle on'", has_terminal: true)
  teacher.type_text("2{home}{keys.repeat(count)}q")
  starts = log_text.lines().filter_map(line => copy try line.strip_suffix(" cycle on"))
  expect teacher.wait_for_exit(5s) == 0 and saved_beginnings() == starts[..count]
}

// Starts a monitor. `stations` is what the stations file holds. By default the log's delay is so
// long that no silence counts.
pub fn open_monitor(
  stations: Str? = none,
  ignoring: Str? = none,
  start: Str? = none,
  log_delay: Str = "1h",
) -> HostProcess {
  var arguments = "m.log normal.json --log-delay {log_delay}"
  if start is some(change) { arguments.add(" --start '{change}'") }
  if ignoring is some(patterns) { arguments.add(" --ignore '{patterns}'") }
  if stations is some(text) {
    write_file("stations", text)
    arguments.add(" --stations stations")
  }

  start_command(arguments, has_terminal: true)
}

// What the monitor says as it refuses to start.
pub fn refusal(arguments: Str) -> Text {
  outcome = run_command(arguments)
  expect outcome.exit_code == 1
  outcome.stderr
}

// When each cycle in the reference began.
pub fn saved_beginnings() -> List<Text> {
  saved =
    main_host().run_function(() => reference.load("normal.json", none) catch e { panic("{e}") })
  (saved else return []).cycles.map(one => copy one.began)
}

pub fn screen(app: HostProcess) -> Text {
  var pane = tui.Pane.new(80, 24, 0)
  _ = pane.push(app.terminal_output().bytes)
  pane.frame(0).text()
}

pub fn shows(app: HostProcess, text: Str) -> Bool {
  becomes_true(1s, () => screen(app).contains(text))
}

pub fn shows_row(app: HostProcess, row: Str) -> Bool {
  becomes_true(1s, () => screen(app).lines().any(line => line.words().list().join(" ") == row))
}

// What the box at the top says, on one line.
pub fn box(app: HostProcess) -> Text {
  expect shows(app, "╰")
  inside = screen(app).lines().filter(line => line.starts_with("│"))
  inside.join(" ").replace("│", " ").words().list().join(" ")
}

// Whether the live chart has just these signals, in this order.
pub fn draws(app: HostProcess, signals: Str) -> Bool {
  becomes_true(1s, () => {
    rows = screen(app).lines().filter(line => line.starts_with("○") or line.starts_with("●"))
    rows.filter_map(row => row.words().get(1)).join(" ") == signals
  })
}
