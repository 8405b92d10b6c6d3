// Ways for tests to draw the screen with no terminal, and some monitors to draw.
import extra/term_ui as ui
import ./app { App }
import ./cycle { Cycle }
import ./keyboard { down }
import ./monitor { Monitor }
import ./reference { Decision }
import ./samples { cycle_of, history_of, press_log, stations_of }
import ./status_panel
import ./view

// A screen that lasts for several frames, with the decisions that its keys have made.
pub data Screen {
  session: ui.Session,
  state: App = App {},
  decisions: List<Decision> = [],
  has_only_the_box: Bool = false,
}

pub fn Screen.new(size: (Int, Int) = (120, 24)) -> Screen {
  Screen { session: ui.Session.new(size) }
}

// Types the keys, and returns what's drawn.
pub fn Screen.frame(edit self, machine: Monitor, keys: Str = "") -> Text {
  @session.send_keys(keys)
  drawn = @session.render((edit provider) => with ui.View = edit provider {
    if @has_only_the_box {
      status_panel.show(machine)
    } else if view.show(edit @state, machine) is some(decision) {
      @decisions.push(decision)
    }
  })

  drawn.text()
}

// Returns a new screen after these keys, and the decisions that they made.
pub fn typed(machine: Monitor, keys: Str) -> (Text, List<Decision>) {
  var fresh = Screen()
  shown = fresh.frame(machine, keys)
  (shown, fresh.decisions)
}

pub fn screen(machine: Monitor, keys: Str = "") -> Text { typed(machine, keys).0 }

pub fn decisions(machine: Monitor, keys: Str) -> List<Decision> { typed(machine, keys).1 }

// Returns `count` frames: the one after these keys, and then one after each press of Down.
pub fn scrolled(machine: Monitor, keys: Str, size: (Int, Int), count: Size) -> List<Text> {
  var open = Screen(size)
  frames = List.filled_by(count, at => open.frame(machine, if at == 0 { keys } else { down }))
  expect open.decisions.is_empty()
  frames
}

// Each row, with one space between its words.
pub fn rows_of(shown: Str) -> List<Text> {
  shown.lines().map(line => line.words().list().join(" "))
}

// The changes that a question says would no longer be awaited.
pub fn listed_as_lost(shown: Str) -> List<Text> {
  shown.lines().filter_map(line => {
    (_, row) = line.cut_text("│ - ")
    copy (try row).cut_text(" would no longer be awaited").0
  })
}

// Two cycles with their movements in either order, which are approved, and then these lines.
pub fn press(
  lines: Str,
  silence: Duration = 0s,
  stations: Str? = none,
  ignoring: Str? = none,
) -> Monitor {
  both = "{press_log(0)}{press_log(2, clamped: 600)}"
  taught = history_of("{both}4 go on")
  given = stations.map(file => stations_of(file))
  var machine =
    Monitor.new(history_of("{both}{lines}", ignoring), [taught.cycle(0), taught.cycle(1)], given)
  machine.set_silence(silence)
  machine
}

// Cycle 3 is normal, cycle 4 is faulty and cycle 5 is running.
pub fn mixed_history() -> Monitor {
  press("{press_log(4, clamped: 450)}{press_log(6, clamped: 1200)}8 go on")
}

// Ten cycles in which a ram follows its valve steadily, and a lamp happens to come between them.
pub fn ram_with_bystander() -> List<Cycle> {
  List.filled_by(
    10,
    at => cycle_of("0 go on; 1 valve on; 2.{at} lamp on; 3 ram on; 4 go off; 5 go on"),
  )
}
