// These tests run the real main on a simulated machine, where waiting takes no time.
import extra/tui
import server/scenarios { HostProcess, becomes_true, run_command, start_command, write_file }

fn screen(app: HostProcess) -> Text {
  var pane = tui.Pane.new(80, 24, 0)
  _ = pane.push(app.terminal_output().bytes)
  pane.frame(0).text()
}

fn shows(app: HostProcess, text: Str) -> Bool { becomes_true(1s, () => screen(app).contains(text)) }

test "q quits, and Ctrl-C isn't a success" with scenarios {
  (key, exit_code) = each(("q", 0), ("\x03", 130))
  scenarios.run(main, autostart: false, () => {
    write_file("m.log", "1 go on\n")
    app = start_command("m.log --start 'go on'", has_terminal: true)
    expect shows(app, "running")
    app.type_text(key)
    expect app.wait_for_exit(1s) == exit_code
  })
}

test "it says so if there's no log, or no terminal" with scenarios {
  scenarios.run(main, autostart: false, () => {
    without_log = run_command("m.log --start 'go on'")
    expect without_log.exit_code == 1 and without_log.stderr.contains("can't read the log")

    write_file("m.log", "")
    without_terminal = run_command("m.log --start 'go on'")
    expect without_terminal.exit_code == 1
    expect without_terminal.stderr.contains("can't use the terminal")
  })
}
