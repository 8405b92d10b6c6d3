// A log whose time goes back, by a little or by enough for a restart.
import server/scenarios { HostProcess, wait, write_file }
import /src/main { run_scene }
import ./harness { open_monitor, screen, shows, shows_row, teach }
import ./machines { after_the_clamp, cutter, three_cycles, to_the_clamp }

test "a heartbeat whose time is up to a second back doesn't hide a stall" with scenarios {
  time = each("16.199", "15.200")
  run_scene(() => {
    teach(three_cycles(cutter, "{to_the_clamp}{time} clamp on\n30.000 clamp on\n"))
    app = open_monitor()
    expect shows(app, "STALLED in cycle 4: 1 signal overdue")
    expect shows(app, "feed on usually comes 300 ms after clamp on. It has been 13.80 s.")
  })
}

test "a time that's over a second before the latest is a restart" with scenarios {
  lines = each("15.199 clamp on\n", "15.600 clamp on\n15.000 clamp on\n")
  run_scene(() => {
    teach(three_cycles(cutter, "{to_the_clamp}{lines}"))
    app = open_monitor()
    app.type_text("2")
    expect shows_row(app, "4 16.000 200 ms ! the log's clock went back")
    expect shows(app, "No cycle is running")
  })
}

test "a change whose time is a little back counts at the latest time" with scenarios {
  run_scene(() => {
    teach(three_cycles(cutter, "{to_the_clamp}16.150 feed on\n30.000 clamp on\n"))
    app = open_monitor()
    expect shows(app, "STALLED in cycle 4: 1 signal overdue")
    expect shows(app, "feed off usually comes 300 ms after feed on. It has been 13.80 s.")
    app.type_text("2")
    expect shows_row(app, "4 16.000 200 ms unfinished")
  })
}

test "a heartbeat that repeats the start a little back begins no cycle" with scenarios {
  run_scene(() => {
    start = "16.000 cycle on\n15.999 cycle on\n16.100 cycle off\n16.200 clamp on\n"
    teach(three_cycles(cutter, "{start}{after_the_clamp}18.000 cycle on\n"))
    app = open_monitor()
    app.type_text("2")
    expect shows_row(app, "4 16.000 2.00 s normal") and shows_row(app, "5 18.000 0 ms unfinished")
    expect shows(app, "Running cycle 5")
  })
}

// This looks more often than `consistently` does, so that it sees a flash.
fn expect_no_stall(app: HostProcess, time: Duration) {
  for _ in 0..time.ms() / 50 {
    wait(50ms)
    expect not screen(app).contains("STALLED")
  }
}

test "a machine that keeps its pace while its clock is set back is never stalled" with scenarios {
  arrivals = [
    (300ms, "15.600 feed on"),
    (300ms, "15.900 feed off"),
    (200ms, "16.100 cut on"),
    (200ms, "16.300 cut off"),
    (300ms, "16.600 clamp off"),
    (500ms, "17.100 cycle on"),
  ]

  run_scene(() => {
    var lines: Text = to_the_clamp
    teach(three_cycles(cutter, lines))
    write_file("m.log", three_cycles(cutter, lines))  // Its age counts as silence.
    app = open_monitor(log_delay: "0s")
    app.type_text("2")
    for (gap, line) in arrivals {
      expect_no_stall(app, gap)
      lines.add("{line}\n")
      write_file("m.log", three_cycles(cutter, lines))
    }

    expect_no_stall(app, 200ms)
    expect shows_row(app, "4 16.000 1.10 s normal")
  })
}
