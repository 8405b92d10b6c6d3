// The page that draws a cycle over the normal one.
import extra/term_ui as ui
import extra/tui { Run, Style }
import ./chart { Cell, Scale, Track }
import ./fault { faults_of }
import ./lists
import ./log { Level }
import ./monitor { Monitor }
import ./stations { Station }
import ./styles
import ./words

// A lamp and a space come before each name, and a space after it.
const name_padding = 3
const scrollbar_width = 1
const columns_per_tick = 9

const legend: [(Cell, Str); 5] = [
  (:normal_only, "normally on"),
  (:current_only, "on in this cycle"),
  (:both, "both"),
  (:absent, "overdue"),
  (:faulty, "fault"),
]

table style_of(kind: Cell) -> Style {
  :blank or :off or :normal_only => styles.muted
  :current_only or :both         => Style { color: :cyan }
  :absent                        => Style { color: :red, bold: true, reverse: true }
  :faulty                        => Style { color: :yellow, bold: true, reverse: true }
}

// The scale is the normal cycle's, so that a long stop doesn't squash it, unless `fits_whole`.
pub fn show(machine: Monitor, index: Size, fits_whole: Bool, station: Station?) {
  shown = machine.cycle(index)
  is_latest = index == machine.seen.cycle_count() - 1
  now = if is_latest and machine.now is some(running) { running } else { shown.length() }
  overdue = if is_latest and machine.status() is :stalled(steps) { steps } else { [] }
  faults = faults_of(shown, machine.usual)
  dropped = machine.usual.always_on.keys().filter(signal => machine.seen.began_off(index, signal))
  var tracks = chart.tracks(shown, machine.usual, faults, overdue, dropped)

  normal_end = machine.usual.schedule().last()?.0 else 0
  span = if fits_whole or normal_end == 0 { max(now, normal_end) } else { normal_end * 9 / 8 }

  (verdict, style) = lists.verdict(shown, faults, machine)
  heading = Run { text: "Cycle {index + 1} began at {shown.began}  ", style: Style { bold: true } }
  ui.styled_text([heading, Run { text: verdict, style }], wraps: false)

  if station is not none and machine.stations() is some(given) {
    ui.text("Station {given.name(station)}, with the shared signals", style: Style { bold: true })
    tracks.retain((signal, _) => (given.of_signal(signal) else station) == station)
  }

  ui.with_size((width, _) => {
    name_width = min(tracks.keys().map(name => tui.display_width(name)).max() else 0, width / 3)
    columns = width - name_width - name_padding - scrollbar_width
    if columns <= 0 { return }
    scale = Scale.to_fit(span, columns)

    ui.label(" ".repeat(name_width + name_padding) + axis(scale), style: styles.muted)
    ui.scroll_list("tracks", tracks.size, row => {
      (name, track) = (tracks.key_at(row), tracks.value_at(row))
      lamp = if is_latest { lamp_of(machine.seen.level(name)) } else { " " }
      title = Run { text: "{lamp} {padded(name, name_width)} ", style: name_style(track) }
      cells = track.cells(scale, normal_end, now)
      runs = cells.map(kind => Run { text: kind.glyph, style: style_of(kind) })
      ui.styled_text([title] + runs, wraps: false)
    })

    // Among a hundred signals, the overdue one is probably out of sight.
    is_new =
      ui.has_changed("overdue", "{index} {station else -1} {overdue}") or ui.after("opened", 0s)
    if is_new
        and overdue.filter_map(step => tracks.position(step.change.signal)).first() is some(row) {
      ui.scroll_to("tracks", row)
    }
  })

  ui.styled_text(
    legend.flat_map(((kind, meaning)) => [
      Run { text: kind.glyph, style: style_of(kind) },
      Run { text: " {meaning}  ", style: styles.muted },
    ]),
    wraps: false,
  )
}

fn lamp_of(level: Level?) -> Str {
  match level {
    some(:on) => "●"
    some(:off) => "○"
    none => " "
  }
}

fn name_style(track: Track) -> Style {
  if track.has_mark(:absent) { return styles.alarm }
  if track.has_mark(:faulty) { styles.warning } else { styles.plain }
}

fn padded(name: Str, width: Size) -> Text {
  shortened = tui.truncate(name, width)
  shortened + " ".repeat(width - tui.display_width(shortened))
}

// Ticks are 1, 2 or 5 times a power of ten milliseconds apart.
fn axis(scale: Scale) -> Text {
  var power = 1
  while power * 5 < columns_per_tick * scale.millis_per_column { power *= 10 }
  interval = [power, power * 2].first_where(
    gap => gap >= columns_per_tick * scale.millis_per_column
  ) else power * 5

  var text = ""
  for at in 0..scale.columns * scale.millis_per_column by interval {
    column = at / scale.millis_per_column
    label = "╷{words.seconds(at)}"
    if column >= text.char_count() and column + label.char_count() <= scale.columns {
      text = text.pad_end(column) + label
    }
  }

  text
}

expect axis(Scale { columns: 30, millis_per_column: 50 }) == "╷0 s      ╷0.5 s    ╷1 s"
