// Approving and withdrawing cycles, and what the reference then holds.
import server/scenarios {
  HostProcess, power_loss, read_file, remove_file, set_disk_fault, start_command, wait, write_file,
}
import /src/main { run_scene }
import /src/keyboard { down, home, up }
import /src/samples { press_log }
import ./harness { open_monitor, saved_beginnings, screen, shows, teach }
import ./machines { after_the_clamp, cutter, three_cycles, to_the_clamp }

// Starts a monitor on a log of the press, with no reference.
fn start_untaught(log_text: Str) -> HostProcess {
  write_file("m.log", log_text)
  app = start_command("m.log normal.json --start 'go on'", has_terminal: true)
  expect shows(app, "Nothing is learned yet")
  app
}

test "approvals survive a kill and a new log, and nothing else changes the reference"
    with scenarios {
  run_scene(() => {
    good = "{press_log(0)}{press_log(2, clamped: 450)}"
    first = start_untaught("{good}4 go on\n")
    first.type_text("2{home}aa")
    expect shows(first, "Approved the cycle that began at 2.000.")
    saved = read_file("normal.json")

    write_file("m.log", "{good}4 go on\n5 go off\n{press_log(6, clamped: 1200)}{press_log(8)}")
    expect shows(first, "clamped on never came") and shows(first, "STALLED in cycle 5")
    first.signal(:kill)
    expect read_file("normal.json") == saved

    write_file("m.log", "")
    second = start_command("m.log normal.json", has_terminal: true)
    second.type_text("5")
    expect shows(second, "0.000") and shows(second, "2.000")
    second.type_text("wy")
    expect shows(second, "Withdrew the cycle that began at 0.000.")
    expect read_file("normal.json") is some(text) and not text.contains(`"0.000"`)
  })
}

test "an approval that can't be saved isn't learned, and can be tried again" with scenarios {
  run_scene(() => {
    app = start_untaught("{press_log(0)}2 go on\n")
    set_disk_fault(:full)
    app.type_text("2{home}a")
    expect shows(app, "couldn't be saved") and shows(app, "Nothing is learned yet")

    set_disk_fault(:ok)
    app.type_text("a")
    expect shows(app, "✓ approved")
  })
}

test "whatever fails, a decision is saved whole or not at all, and is saved if it was shown"
    with scenarios {
  (keys, after) = each(("a", "0.000 2.000"), ("{home}wy", ""))
  run_scene(() => {
    app = start_untaught("{press_log(0)}{press_log(2)}{press_log(4)}")
    app.type_text("2{home}a")
    expect shows(app, "Approved the cycle that began at 0.000.")

    simulate(() => {
      app.type_text(keys)
      wait(50ms)
    })

    was_shown = ["Approved the cycle that began at 2.000.", "Withdrew the cycle"].any(
      notice => screen(app).contains(notice)
    )
    power_loss()
    saved = saved_beginnings().join(" ")
    expect saved == after or (saved == "0.000" and not was_shown)
  })
}

test "a monitor learns another's approvals and withdrawals when it next saves" with scenarios {
  run_scene(() => {
    cycles = "{press_log(0)}{press_log(2, clamped: 600)}{press_log(4, clamped: 450)}6 go on\n"
    (first, second) = (start_untaught(cycles), start_untaught(cycles))
    first.type_text("2{home}a")
    expect shows(first, "Approved the cycle that began at 0.000.")
    second.type_text("2{home}{down}a4")
    expect shows(second, "What held in every approved cycle (2)")
    expect shows(second, "clamped on comes 300 ms to 500 ms after go off")

    second.type_text("5wy")
    expect shows(second, "Withdrew the cycle that began at 0.000.")
    first.type_text("{down}ay4")
    expect shows(first, "clamped on comes 350 ms to 500 ms after go off")
    expect saved_beginnings() == ["2.000", "4.000"]
  })
}

test "a reference that's damaged while the monitor runs is left alone" with scenarios {
  run_scene(() => {
    app = start_untaught("{press_log(0)}2 go on\n")
    write_file("normal.json", "notes")
    app.type_text("2{home}a")
    expect shows(app, "couldn't be saved") and shows(app, "Nothing is learned yet")
    expect read_file("normal.json") == "notes"
  })
}

test "one withdrawal takes no other approval with it, though the file has been removed"
    with scenarios {
  run_scene(() => {
    app = start_untaught("{press_log(0)}{press_log(2)}{press_log(4)}6 go on\n")
    app.type_text("2{home}aaa")
    expect shows(app, "Approved the cycle that began at 4.000.")

    remove_file("normal.json")
    app.type_text("5wy")
    expect shows(app, "Withdrew the cycle that began at 0.000.")
    expect saved_beginnings() == ["2.000", "4.000"]
  })
}

type Action = switch_first | switch_second | remove_the_file

test "whenever the file is removed, each save holds just the cycles that the keys have approved"
    with scenarios {
  actions = [each(Action.all), each(Action.all), each(Action.all)]
  run_scene(() => {
    app = start_untaught("{press_log(0)}{press_log(2)}4 go on\n")
    var expected = List<Text>()
    for action in actions {
      if action is :remove_the_file {
        if read_file("normal.json") is not none { remove_file("normal.json") }
        continue
      }

      (keys, began) = if action is :switch_first { ("", "0.000") } else { (down, "2.000") }
      if expected.has(began) {
        app.type_text("2{home}{keys}wy")
        expect shows(app, "Withdrew the cycle that began at {began}.")
        expected.retain(other => other != began)
      } else {
        app.type_text("2{home}{keys}a")
        expect shows(app, "Approved the cycle that began at {began}.")
        expected.push(began)
      }

      expect saved_beginnings() == expected
    }
  })
}

const abandoned = "{to_the_clamp}17.500 clamp off\n18.000 cycle on\n"

const skipped = ["feed on", "feed off", "cut on", "cut off"]

test "the question about an abandoned cycle lists what would no longer be awaited" with scenarios {
  run_scene(() => {
    teach(three_cycles(cutter, abandoned))
    app = open_monitor()
    app.type_text("2{up}a")
    expect shows(app, "It has 1 fault, and 4 changes would no longer be awaited:")
    expect shows(app, "! feed on never came")
    expect shows(app, "could no longer be named in a stall")
    expect shows(app, "Only a capital Y approves")
    expect screen(app).lines().filter_map(line => line.cut_text("│ - ").1?.cut_text(" would").0)
      == skipped
  })
}

test "only a capital Y approves an abandoned cycle, even if a small one is typed ahead"
    with scenarios {
  (is_typed_ahead, answer) = (each(false, true), each("Y", "n"))
  run_scene(() => {
    teach(three_cycles(cutter, abandoned))
    app = open_monitor()
    saved = read_file("normal.json")
    app.type_text("2{up}a")
    if not is_typed_ahead { expect shows(app, "Approve a faulty cycle?") }
    app.type_text("y")
    wait(1s)
    expect read_file("normal.json") == saved and shows(app, "Approve a faulty cycle?")

    app.type_text("{answer}4")
    is_approved = answer == "Y"
    expect shows(app, "What held in every approved cycle ({if is_approved { 4 } else { 3 }})")
    expect saved_beginnings().has("16.000") == is_approved
    expect (read_file("normal.json") == saved) != is_approved
    for (_, change) in cutter {
      expect screen(app).contains("{change} comes") != (is_approved and skipped.has(change))
    }
  })
}

test "a small y approves a faulty cycle that lacks nothing" with scenarios {
  run_scene(() => {
    teach(three_cycles(cutter, "{to_the_clamp}16.300 lamp on\n{after_the_clamp}18.000 cycle on\n"))
    app = open_monitor()
    app.type_text("2{up}a")
    expect shows(app, "It has 1 fault:") and shows(app, "! lamp on is in no approved cycle")
    expect not screen(app).contains("no longer")
    app.type_text("y")
    expect shows(app, "Approved the cycle that began at 16.000.")
  })
}
