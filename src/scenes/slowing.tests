// The Slowing page, on bottlers that wear.
import random
import server/scenarios { HostProcess, becomes_true, write_file }
import /src/main { run_scene }
import /src/samples { log_of, stamp }
import ./harness { open_monitor, screen, shows, shows_row, teach }
import ./machines { bottler, two_stations }

// How much a part has worn by a cycle, counting from 0. The first 12 are the approved ones.
fn wear(index: Int) -> Int { max(index - 11, 0) }

// Opens the Slowing page, and returns each movement on it with the last of its five times.
fn slowing_rows(app: HostProcess) -> List<Text> {
  app.type_text("3")
  expect becomes_true(1s, () => screen(app).contains(" → ") or screen(app).contains("No movement"))
  rows = screen(app).lines()
  names = rows.filter(row => row.contains(" takes ")).map(row => row.cut_text(" takes ").0)
  times = rows.filter(row => row.contains(" → ")).filter_map(row => row.split_text(" → ").last())
  List.filled_by(names.size, at => "{names[at]} {times[at].cut(',').0}")
}

// The capper wears for 100 cycles, fails for some, and is then as good as new for some.
fn failing_capper_log(failed: Size, repaired: Size) -> Text {
  cycles = List.filled_by(100 + failed + repaired, index => {
    changes = if index < 100 {
      bottler.map(((at, change)) => (if at >= 600 { at + 5 * wear(index) } else { at }, change))
    } else if index < 100 + failed {
      bottler.filter(
        ((_, change)) => not change.contains("cap_done") and not change.contains("index")
      )
    } else {
      copy bottler[..]
    }

    log_of(3000 * index, changes)
  })

  "{cycles.join("")}{stamp(3000 * cycles.size)} cycle on\n"
}

test "a worn movement stays on the Slowing page while it fails, and leaves once it's repaired"
    with scenarios {
  (failed, repaired) = each((4, 0), (40, 0), (4, 10))
  run_scene(() => {
    teach(failing_capper_log(0, 0), 12, "ay")
    running = open_monitor()
    expect slowing_rows(running) == ["cap_done on 625 ms"]

    write_file("m.log", failing_capper_log(failed, repaired))
    for app in [running, open_monitor()] {
      expect shows(app, "Running cycle {101 + failed + repaired}")
      expect slowing_rows(app) == if repaired == 0 { ["cap_done on 625 ms"] } else { [] }
    }
  })
}

// The filler wears for 100 cycles. The index follows the later of it and the capper, and the rest
// of the cycle keeps its distance from the index.
fn worn_filler_log(follows_in: Int, index_wear: Int, noise: Size, seed: u64) -> Text {
  var rng = random.new(seed), lines = "", began = 0
  for index in 0..100 {
    filled = 400 + 5 * wear(index) + rng.between(0, noise)
    capped = 600 + rng.between(0, noise)
    indexed = max(filled, capped) + follows_in + index_wear * wear(index) + rng.between(0, noise)
    changes = bottler.map(((at, change)) => match change {
      "fill_done on" => (filled, change)
      "cap_done on" => (capped, change)
      else => (if at < 800 { at } else { indexed + at - 800 }, change)
    })

    lines.add(log_of(began, changes))
    began += indexed + 1200
  }

  "{lines}{stamp(began)} cycle on\n"
}

test "a sound movement isn't listed because it waits for a worn one" with scenarios {
  has_stations = each(true, false)
  (follows_in, noise, seed) = each((200, 0, 0), (20, 15, 1), (20, 15, 2), (20, 15, 3))
  run_scene(() => {
    teach(worn_filler_log(follows_in, 0, noise, u64(seed)), 12, "ay")
    app = if has_stations { open_monitor(two_stations) } else { open_monitor() }
    expect slowing_rows(app).map(row => copy row.cut_text(" on ").0) == ["fill_done"]
  })
}

test "one that also slows by itself is listed, with its own times" with scenarios {
  run_scene(() => {
    teach(worn_filler_log(200, 2, 0, 0), 12, "ay")
    app = open_monitor(two_stations)
    expect slowing_rows(app) == ["fill_done on 725 ms", "index on 370 ms"]
    expect shows_row(app, "index on takes 85% longer after cap_done on, not counting waits")
  })
}

test "a wait for an ignored signal isn't taken off" with scenarios {
  run_scene(() => {
    teach(worn_filler_log(200, 0, 0, 0), 12, "ay")
    app = open_monitor(ignoring: "fill_done")
    expect slowing_rows(app) == ["index on 425 ms"]
    expect shows_row(app, "index on takes 112% longer after cap_done on")
    expect shows(app, " 200 ms → 200 ms → 265 ms → 345 ms → 425 ms, over 70 cycles")
  })
}

test "two movements that slow at the very same pace are both listed" with scenarios {
  cycles = List.filled_by(100, index => {
    changes = bottler.map(((at, change)) => {
      is_late = change == "fill_done on" or at >= 800
      (if is_late { at + 2 * wear(index) } else { at }, change)
    })

    log_of(3000 * index, changes)
  })

  run_scene(() => {
    teach("{cycles.join("")}300.000 cycle on\n", 12, "ay")
    app = open_monitor(two_stations)
    expect slowing_rows(app) == ["index on 370 ms", "fill_done on 470 ms"]
    expect shows_row(app, "index on takes 85% longer after cap_done on")
    expect shows_row(app, "fill_done on takes 56% longer after fill_valve on")
    expect not screen(app).contains("not counting waits")
  })
}
