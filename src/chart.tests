import ./samples { cycle_of, history_of, press_log }

// Has approved three of the press's cycles, and has read a log with these lines.
fn press(lines: Str) -> Monitor {
  taught = history_of("{press_log(0)}{press_log(2, clamped: 600)}{press_log(4)}6 go on")
  Monitor.new(history_of(lines), [taught.cycle(0), taught.cycle(1), taught.cycle(2)])
}

// Draws one signal of the first cycle, when that has run until `now`, at 100 ms to a column.
fn drawn(lines: Str, signal: Str, now: Int) -> Text {
  var machine = press(lines)
  machine.set_silence(Duration.from_ms(now - machine.seen.length(0)))
  made = Chart(machine, 0)
  expect made.now == now and made.normal_end == 2000

  cells = made.tracks[signal].cells(Scale { columns: 22, millis_per_column: 100 }, 2000, now)
  cells.map(one => one.glyph).join("")
}

test "a cycle is drawn over the normal one, as far as it has come" {
  expect drawn("{press_log(0)}2 go on", "fed", 2000) == "·····▅▅▅▅▅▅▅▅▅▅······ "
  expect drawn("0 go on; 0.1 go off; 0.4 clamped on", "clamped", 700) == "····▅▅▅▂▂▂▂▂▂▂▂       "
}

test "independent movements have no mark in either order" {
  expect drawn("{press_log(0, clamped: 200)}2 go on", "clamped", 2000) == "··━━▅▅▅▅▅▅▅▅▅▅▅······ "
  expect drawn("{press_log(0, clamped: 700)}2 go on", "clamped", 2000) == "····▂▂▂▅▅▅▅▅▅▅▅······ "
}

test "an overdue signal is marked where it was due, and what waits for it isn't" {
  stall = "0 go on; 0.1 go off; 0.4 clamped on"
  expect drawn(stall, "fed", 9000) == "·····?▂▂▂▂▂▂▂▂▂·······"
  expect drawn(stall, "punched", 9000) == "··········▂▂▂▂▂·······"
}

test "so is a signal that never came in a finished cycle" {
  abandoned = "0 go on; 0.1 go off; 0.4 clamped on; 2 go on"
  marked = Chart(press(abandoned), 0).tracks
  expect marked["fed"].marks == [(500, :absent)] and marked["punched"].marks.is_empty()
}

test "a signal that's stuck on is drawn as on" {
  expect drawn("0 fed on; 0 go on; 0.1 go off", "fed", 9000) == "━━━━━?▅▅▅▅▅▅▅▅▅━━━━━━━"
}

test "a fault is marked, at the edge if it's off the scale" {
  expect drawn("0 go on; 0.2 door off", "door", 300) == "━━!·                  "
  expect drawn("0 go on; 0.1 go off; 60 fed on", "fed", 60_000) == "·····▂▂▂▂▂▂▂▂▂▂······!"
}

test "a pulse that's shorter than a column is drawn" {
  pulse = Trace { edges: [Edge { at: 250, level: :on }, Edge { at: 250, level: :off }] }
  expect pulse.columns_on(400, Scale.to_fit(399, 4)) == [false, false, true, false]
}

// Two signals' levels before a cycle starts, and in each tenth of a second after that.
type Levels = [(Level, Level); 4]

fn log_with(levels: Levels) -> Text {
  var lines = ""
  for tenth, (a, b) in levels {
    lines.add("0.{tenth} a {a.name}; 0.{tenth} b {b.name}; 0.{tenth} go on;")
  }

  "{lines} 0.4 go off; 0.4 go on"
}

test "whatever is drawn over one approved cycle, each track shows the levels of both" (
  normal: Levels,
  current: Levels,
) {
  machine = Monitor.new(history_of(log_with(current)), [cycle_of(log_with(normal))])
  tracks = unmarked_tracks(machine, 0, machine.cycle(0))
  for signal, track in tracks.filter((name, _) => name != "go") {
    expected = List.filled_by(4, tenth => {
      (usual, now) = if signal == "a" {
        (normal[tenth].0, current[tenth].0)
      } else {
        (normal[tenth].1, current[tenth].1)
      }

      cell(now is :on, usual is :on, true)
    })

    expect track.cells(Scale { columns: 4, millis_per_column: 100 }, 400, 400) == expected
  }
}
