// The page that draws a cycle over the normal one.
import extra/term_ui as ui
import extra/tui { Run, Style }
import ./chart { Cell, Chart, Scale, Track }
import ./lists
import ./log { Level }
import ./monitor { Monitor }
import ./stations { Station }
import ./styles
import ./words

// A lamp and a space come before each name, and a space after it.
const name_padding = 3
const scrollbar_width = 1
const columns_per_tick = 9

const legend: [(Cell, Str); 5] = [
  (:normal_only, "normally on"),
  (:current_only, "on in this cycle"),
  (:both, "both"),
  (:absent, "overdue"),
  (:faulty, "fault"),
]

table style_of(kind: Cell) -> Style {
  :blank or :off or :normal_only => styles.muted
  :current_only or :both         => Style { color: :cyan }
  :absent                        => Style { color: :red, bold: true, reverse: true }
  :faulty                        => Style { color: :yellow, bold: true, reverse: true }
}

pub fn show(machine: Monitor, index: Size, fits_whole: Bool, station: Station?) {
  var drawn = Chart(machine, index)
  show_heading(drawn, machine)
  if station is not none and machine.stations() is some(given) {
    ui.text("Station {given.name(station)}, with the shared signals", style: Style { bold: true })
    drawn.tracks.retain((signal, _) => (given.of_signal(signal) else station) == station)
  }

  ui.with_size((width, _) => {
    layout = Layout.to_fit(drawn, width, fits_whole) else return
    show_tracks(drawn, layout, machine)
    scroll_to_overdue(drawn, station)
  })

  show_legend()
}

fn show_heading(drawn: Chart, machine: Monitor) {
  (verdict, style) = lists.verdict(drawn.shown, drawn.faults, machine)
  title = "Cycle {drawn.index + 1} began at {drawn.shown.began}  "
  ui.styled_text(
    [Run { text: title, style: Style { bold: true } }, Run { text: verdict, style }],
    wraps: false,
  )
}

type Layout { name_width: Size, scale: Scale }

// The scale is the normal cycle's, so that a long stop doesn't squash it, unless `fits_whole`.
// Returns none if there's no room for the tracks.
fn Layout.to_fit(drawn: Chart, width: Size, fits_whole: Bool) -> Layout? {
  widest = drawn.tracks.keys().map(name => tui.display_width(name)).max() else 0
  name_width = min(widest, width / 3)
  columns = width - name_width - name_padding - scrollbar_width
  if columns <= 0 { return none }

  span = if fits_whole or drawn.normal_end == 0 {
    max(drawn.now, drawn.normal_end)
  } else {
    drawn.normal_end * 9 / 8
  }

  Layout { name_width, scale: Scale.to_fit(span, columns) }
}

fn show_tracks(drawn: Chart, layout: Layout, machine: Monitor) {
  Layout { name_width, scale } = layout
  ui.label(" ".repeat(name_width + name_padding) + axis(scale), style: styles.muted)
  ui.scroll_list("tracks", drawn.tracks.size, row => {
    (name, track) = (drawn.tracks.key_at(row), drawn.tracks.value_at(row))
    lamp = if drawn.is_latest { lamp_of(machine.seen.level(name)) } else { " " }
    title = Run { text: "{lamp} {padded(name, name_width)} ", style: name_style(track) }
    cells = track.cells(scale, drawn.normal_end, drawn.now)
    runs = cells.map(kind => Run { text: kind.glyph, style: style_of(kind) })
    ui.styled_text([title] + runs, wraps: false)
  })
}

// Among a hundred signals, the overdue one is probably out of sight.
fn scroll_to_overdue(drawn: Chart, station: Station?) {
  subject = "{drawn.index} {station else -1} {drawn.overdue}"
  is_new = ui.has_changed("overdue", subject) or ui.after("opened", 0s)
  if not is_new { return }
  rows = drawn.overdue.filter_map(step => drawn.tracks.position(step.change.signal))
  if rows.first() is some(row) { ui.scroll_to("tracks", row) }
}

fn show_legend() {
  ui.styled_text(
    legend.flat_map(((kind, meaning)) => [
      Run { text: kind.glyph, style: style_of(kind) },
      Run { text: " {meaning}  ", style: styles.muted },
    ]),
    wraps: false,
  )
}

fn lamp_of(level: Level?) -> Str {
  match level {
    some(:on) => "●"
    some(:off) => "○"
    none => " "
  }
}

fn name_style(track: Track) -> Style {
  if track.has_mark(:absent) { return styles.alarm }
  if track.has_mark(:faulty) { styles.warning } else { styles.plain }
}

fn padded(name: Str, width: Size) -> Text {
  shortened = tui.truncate(name, width)
  shortened + " ".repeat(width - tui.display_width(shortened))
}

// Ticks are 1, 2 or 5 times a power of ten milliseconds apart.
fn axis(scale: Scale) -> Text {
  var power = 1
  while power * 5 < columns_per_tick * scale.millis_per_column { power *= 10 }
  interval = [power, power * 2].first_where(
    gap => gap >= columns_per_tick * scale.millis_per_column
  ) else power * 5

  var text = ""
  for at in 0..scale.columns * scale.millis_per_column by interval {
    column = at / scale.millis_per_column
    label = "╷{words.seconds(at)}"
    if column >= text.char_count() and column + label.char_count() <= scale.columns {
      text = text.pad_end(column) + label
    }
  }

  text
}

expect axis(Scale { columns: 30, millis_per_column: 50 }) == "╷0 s      ╷0.5 s    ╷1 s"
