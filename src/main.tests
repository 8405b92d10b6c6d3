// These tests run the real main on a simulated machine, where waiting takes no time.
import json
import extra/tui
import server/scenarios {
  HostProcess, main_host, power_loss, becomes_true, consistently, read_file, remove_file,
  set_disk_fault, run_command, start_command, wait, write_file,
}
import ./samples { history_of, press_log }

fn screen(app: HostProcess) -> Text {
  var pane = tui.Pane.new(80, 24, 0)
  _ = pane.push(app.terminal_output().bytes)
  pane.frame(0).text()
}

fn shows(app: HostProcess, text: Str) -> Bool { becomes_true(1s, () => screen(app).contains(text)) }

// Writes a reference that has one cycle of the press.
fn write_reference() {
  approved = json.encode(history_of("{press_log(0)}2 go on").cycle(0).times)
  write_file(
    "normal.json",
    `{"start":"go on","cycles":[{"began":"0.000","progress":"finished","times":` + approved + "}]}",
  )
}

test "q quits, and Ctrl-C isn't a success" with scenarios {
  (key, exit_code) = each(("q", 0), ("\x03", 130))
  scenarios.run(main, autostart: false, () => {
    write_file("m.log", "")
    app = start_command("m.log normal.json --start 'go on'", has_terminal: true)
    expect shows(app, "Awaiting go on")
    app.type_text(key)
    expect app.wait_for_exit(1s) == exit_code
  })
}

test "a stall is named when the log falls silent, and is over when the signal comes"
    with scenarios {
  scenarios.run(main, autostart: false, () => {
    write_reference()
    write_file("m.log", "10 go on\n")
    app = start_command("m.log normal.json", has_terminal: true)
    expect shows(app, "Running cycle 1")
    expect shows(app, "go off usually comes 100 ms after go on")

    write_file("m.log", "10 go on\n12 go off\n")
    expect shows(app, "Awaiting clamped on")

    remove_file("m.log")
    expect shows(app, "Can't read the log")
    expect consistently(2s, () => not screen(app).contains("STALLED"))
  })
}

test "a machine that stopped before the monitor started is stalled at once" with scenarios {
  scenarios.run(main, autostart: false, () => {
    write_reference()
    write_file("m.log", "10 go on\n")
    wait(10m)
    expect shows(start_command("m.log normal.json", has_terminal: true), "It has been 10 min")
  })
}

test "--log-delay gives the logger time" with scenarios {
  scenarios.run(main, autostart: false, () => {
    write_reference()
    write_file("m.log", "10 go on\n")
    app = start_command("m.log normal.json --log-delay 3s", has_terminal: true)
    expect consistently(3s, () => not screen(app).contains("STALLED"))
    expect shows(app, "STALLED")
  })
}

fn refusal(arguments: Str) -> Text {
  outcome = run_command(arguments)
  expect outcome.exit_code == 1
  outcome.stderr
}

test "it says why it can't start" with scenarios {
  scenarios.run(main, autostart: false, () => {
    expect refusal("m.log normal.json").contains("--start")
    write_reference()
    expect refusal("m.log normal.json").contains("can't read the log")
    write_file("m.log", "0 go on\n")
    expect refusal("m.log normal.json").contains("can't use the terminal")
    expect refusal("m.log normal.json --start 'go off'").contains("go on")
    expect refusal("normal.json m.log --start 'go on'").contains("can't use the reference")
  })
}

const home = "\x1b[H"
const down = "\x1b[B"

fn teach(log_text: Str) -> HostProcess {
  write_file("m.log", log_text)
  app = start_command("m.log normal.json --start 'go on'", has_terminal: true)
  expect shows(app, "Nothing is learned yet")
  app
}

test "approvals survive a kill and a new log, and nothing else changes the reference"
    with scenarios {
  scenarios.run(main, autostart: false, () => {
    good = "{press_log(0)}{press_log(2, clamped: 450)}"
    first = teach("{good}4 go on\n")
    first.type_text("2{home}aa")
    expect shows(first, "Approved the cycle that began at 2.000.")
    saved = read_file("normal.json")

    write_file("m.log", "{good}4 go on\n5 go off\n{press_log(6, clamped: 1200)}{press_log(8)}")
    expect shows(first, "clamped on never came") and shows(first, "STALLED in cycle 5")
    first.signal(:kill)
    expect read_file("normal.json") == saved

    write_file("m.log", "")
    second = start_command("m.log normal.json", has_terminal: true)
    second.type_text("5")
    expect shows(second, "0.000") and shows(second, "2.000")
    second.type_text("wy")
    expect shows(second, "Withdrew the cycle that began at 0.000.")
    expect read_file("normal.json") is some(text) and not text.contains(`"0.000"`)
  })
}

test "an approval that can't be saved isn't learned, and can be tried again" with scenarios {
  scenarios.run(main, autostart: false, () => {
    app = teach("{press_log(0)}2 go on\n")
    set_disk_fault(:full)
    app.type_text("2{home}a")
    expect shows(app, "couldn't be saved") and shows(app, "Nothing is learned yet")

    set_disk_fault(:ok)
    app.type_text("a")
    expect shows(app, "✓ approved")
  })
}

// When each cycle in the reference began.
fn saved_beginnings() -> List<Text> {
  saved =
    main_host().run_function(() => reference.load("normal.json", none) catch e { panic("{e}") })
  (saved else return []).cycles.map(one => copy one.began)
}

test "whatever fails, a decision is saved whole or not at all, and is saved if it was shown"
    with scenarios {
  (keys, after) = each(("a", "0.000 2.000"), ("{home}wy", ""))
  scenarios.run(main, autostart: false, () => {
    app = teach("{press_log(0)}{press_log(2)}{press_log(4)}")
    app.type_text("2{home}a")
    expect shows(app, "Approved the cycle that began at 0.000.")

    simulate(() => {
      app.type_text(keys)
      wait(50ms)
    })

    was_shown = ["Approved the cycle that began at 2.000.", "Withdrew the cycle"].any(
      notice => screen(app).contains(notice)
    )
    power_loss()
    saved = saved_beginnings().join(" ")
    expect saved == after or (saved == "0.000" and not was_shown)
  })
}

test "a monitor learns another's approvals and withdrawals when it next saves" with scenarios {
  scenarios.run(main, autostart: false, () => {
    cycles = "{press_log(0)}{press_log(2, clamped: 600)}{press_log(4, clamped: 450)}6 go on\n"
    (first, second) = (teach(cycles), teach(cycles))
    first.type_text("2{home}a")
    expect shows(first, "Approved the cycle that began at 0.000.")
    second.type_text("2{home}{down}a4")
    expect shows(second, "What held in every approved cycle (2)")
    expect shows(second, "clamped on comes 300 ms to 500 ms after go off")

    second.type_text("5wy")
    expect shows(second, "Withdrew the cycle that began at 0.000.")
    first.type_text("{down}ay4")
    expect shows(first, "clamped on comes 350 ms to 500 ms after go off")
    expect saved_beginnings() == ["2.000", "4.000"]
  })
}

test "a reference that's damaged while the monitor runs is left alone" with scenarios {
  scenarios.run(main, autostart: false, () => {
    app = teach("{press_log(0)}2 go on\n")
    write_file("normal.json", "notes")
    app.type_text("2{home}a")
    expect shows(app, "couldn't be saved") and shows(app, "Nothing is learned yet")
    expect read_file("normal.json") == "notes"
  })
}

test "one withdrawal takes no other approval with it, though the file has been removed"
    with scenarios {
  scenarios.run(main, autostart: false, () => {
    app = teach("{press_log(0)}{press_log(2)}{press_log(4)}6 go on\n")
    app.type_text("2{home}aaa")
    expect shows(app, "Approved the cycle that began at 4.000.")

    remove_file("normal.json")
    app.type_text("5wy")
    expect shows(app, "Withdrew the cycle that began at 0.000.")
    expect saved_beginnings() == ["2.000", "4.000"]
  })
}

type Action = switch_first | switch_second | remove_the_file

test "whenever the file is removed, each save holds just the cycles that the keys have approved"
    with scenarios {
  actions = [each(Action.all), each(Action.all), each(Action.all)]
  scenarios.run(main, autostart: false, () => {
    app = teach("{press_log(0)}{press_log(2)}4 go on\n")
    var expected = List<Text>()
    for action in actions {
      if action is :remove_the_file {
        if read_file("normal.json") is not none { remove_file("normal.json") }
        continue
      }

      (keys, began) = if action is :switch_first { ("", "0.000") } else { (down, "2.000") }
      if expected.has(began) {
        app.type_text("2{home}{keys}wy")
        expect shows(app, "Withdrew the cycle that began at {began}.")
        expected.retain(other => other != began)
      } else {
        app.type_text("2{home}{keys}a")
        expect shows(app, "Approved the cycle that began at {began}.")
        expected.push(began)
      }

      expect saved_beginnings() == expected
    }
  })
}
