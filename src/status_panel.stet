// The box at the top of every page, which says what the machine awaits.
import extra/term_ui as ui
import extra/tui { Run, Style }
import ./cycle { Cycle, Step }
import ./monitor { Monitor }
import ./styles
import ./warning
import ./words

const max_rows = 8

// What the border and the padding take.
const frame_rows = 2
const frame_columns = 4

pub fn show(machine: Monitor) {
  match machine.status() {
    :log_lost(problem) => framed("Can't read the log", styles.warning, () => {
      ui.text("{problem}. Nothing is blamed until it's back.")
    })
    :between_cycles => framed("No cycle is running", styles.muted, () => {
      ui.label("Awaiting {machine.seen.start}, which starts one.")
    })
    :nothing_approved => framed("Nothing is learned yet", styles.warning, () => {
      ui.label("Press 2 to list the cycles, and approve some that went well.")
    })
    :running(awaited) => framed("Running cycle {machine.seen.cycle_count()}", styles.good, () => {
      ui.label("Awaiting {words.listed(awaited)}")
    })
    :stalled(overdue) => show_stall(machine, overdue)
  }
}

fn framed(
  title: Str,
  border_style: Style,
  height: ui.Length = :at_most(max_rows + frame_rows),
  children: fn(),
) {
  ui.panel(title, height: height, padding: (1, 0), border_style: border_style, children)
}

type Paragraph = List<Run>

fn paragraph(text: Str, style: Style) -> Paragraph { [Run { text, style }] }

fn rows_of(paragraphs: [Paragraph], width: Size) -> Size {
  paragraphs.sum(runs => tui.wrap(runs, width).size)
}

fn show_stall(machine: Monitor, overdue: [Step]) {
  count = overdue.size.with_noun("signal", "signals")
  title = "STALLED in cycle {machine.seen.cycle_count()}: {count} overdue"
  blame = describe_overdue(machine, overdue)
  warnings = warning.in_stall(machine, overdue).map(one => paragraph("{one}", styles.warning))
  if warnings.is_empty() { return framed(title, styles.alarm, () => show_all(blame)) }

  // Left to itself, the layout would squeeze the overdue changes to make room for the warnings. So
  // the rows are counted here, and the height is fixed.
  var width = 0
  ui.with_size(height: :fixed(0), (columns, _) => { width = max(columns - frame_columns, 1) })
  blame_rows = rows_of(blame, width)
  wanted = min(blame_rows + rows_of(warnings.first_items(max_rows), width), max_rows)
  framed(title, styles.alarm, :fixed(wanted + frame_rows), () => ui.with_size((_, rows) => {
    show_all(blame)
    if rows > blame_rows { show_warnings(warnings, width, rows - blame_rows) }
  }))
}

fn show_all(paragraphs: [Paragraph]) {
  for runs in paragraphs { ui.styled_text(runs) }
}

// If they don't all fit, the last row counts those that are left out.
fn show_warnings(warnings: [Paragraph], width: Size, rows: Size) {
  if warnings.size <= rows and rows_of(warnings, width) <= rows { return show_all(warnings) }

  var shown = 0
  while rows_of(warnings[..=shown], width) < rows { shown += 1 }
  show_all(warnings[..shown])
  left_out = (warnings.size - shown).with_noun("more warning doesn't", "more warnings don't")
  ui.label("{left_out} fit.", style: styles.warning)
}

fn describe_overdue(machine: Monitor, overdue: [Step]) -> List<Paragraph> {
  (some(current), some(now)) = (machine.latest, machine.now) else panic("a stall has a cycle")

  // When there are many, their names matter more than the details.
  var paragraphs = List<Paragraph>()
  if overdue.size > 3 {
    names = overdue.map(step => with_station(machine, step)).join(", ")
    paragraphs.push(paragraph(names, styles.alarm))
  } else {
    for step in overdue {
      details = explanation(machine, current, now, step)
      paragraphs.push([
        Run { text: with_station(machine, step), style: styles.alarm },
        Run { text: " {details}" },
      ])
    }
  }

  if current.unreadable_line is some(line) {
    text = "Line {line} of the log is unreadable, and may be the signal."
    paragraphs.push(paragraph(text, styles.warning))
  }

  paragraphs
}

fn with_station(machine: Monitor, step: Step) -> Text {
  if machine.stations() is some(given) and given.of_step(step) is some(station) {
    return "[{given.names[station]}] {step}"
  }

  "{step}"
}

fn explanation(machine: Monitor, current: Cycle, now: Int, step: Step) -> Text {
  cue = machine.usual.timings[step].cue
  waited = now - current.last_time_of(cue.after)
  var text = "usually comes {words.duration(cue.usual)} after {words.origin(cue.after)}."
  text.add(" It has been {words.duration(waited)}.")

  if machine.seen.level(step.change.signal) == step.change.level {
    text.add(" It's {step.change.level.name} already, so it may be stuck.")
  } else if step.is_next_start {
    text.add(" The machine may just be idle.")
  }

  text
}
