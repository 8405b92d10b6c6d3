// The page that says what each station is doing, and which patterns match nothing.
import extra/term_ui as ui
import extra/tui { Style }
import ./activity { Activity }
import ./monitor { Monitor }
import ./stations { Station }
import ./styles
import ./words

// A longer name wraps, so that there's room for the changes.
const max_name_width = 24

pub fn show(machine: Monitor) {
  given = machine.stations() else return explain_the_option()

  var rows: List<Station?> = List.filled_by(given.names.size, station => some(Station(station)))
  rows.push(none)

  signals = machine.signals()
  owners = signals.map(signal => given.of_signal(signal))
  unmatched = given.rules.filter(rule => not signals.any(signal => rule.pattern.matches(signal)))
  activities = activity.of_stations(machine, rows)

  widest = rows.map(station => tui.display_width(given.name(station))).max() else 0
  count_width = "{signals.size.with_commas()} signals".size
  ui.scroll_list("stations", rows.size + unmatched.size, row => {
    if row >= rows.size {
      pattern = unmatched[row - rows.size].pattern
      return ui.text("{pattern} matches no signal.", style: styles.warning)
    }

    count = owners.count(owner => owner == rows[row])
    ui.row(gap: 2, () => {
      name = given.name(rows[row])
      ui.text(name, style: Style { bold: true }, width: :fixed(min(widest, max_name_width)))
      ui.text(count.with_noun("signal", "signals"), width: :fixed(count_width))
      if activities is some(known) {
        (text, style) = described(known[row])
        ui.text(text, style: style, width: :fill)
      }
    })
  })
}

fn described(doing: Activity) -> (Text, Style) {
  match doing {
    :overdue(steps) => ("overdue {words.listed(steps)}", styles.alarm)
    :awaiting(steps) => ("awaiting {words.listed(steps)}", styles.good)
    :done => ("done", styles.plain)
    :waiting => ("waiting", styles.muted)
  }
}

fn explain_the_option() {
  ui.scroll("stations_help", () => {
    ui.text("If parts of the machine run independently, start with --stations FILE.")
    ui.text("Each line of the file names a station, and then its signals:")
    ui.text("\n    filler: fill_*\n    capper: cap_*, torque_ok")
    ui.text("\nA * at the end matches any ending. All other signals are shared.")
  })
}
