// The box at the top of every page, which says what the machine awaits.
import extra/term_ui as ui
import extra/tui { Run, Style }
import ./cycle { Cycle, Step }
import ./monitor { Monitor }
import ./styles
import ./words

pub fn show(machine: Monitor) {
  number = machine.seen.cycle_count()
  match machine.status() {
    :log_lost(problem) => framed("Can't read the log", styles.warning, () => {
      ui.text("{problem}. Nothing is blamed until it's back.")
    })
    :between_cycles => framed("No cycle is running", styles.muted, () => {
      ui.label("Awaiting {machine.seen.start}, which starts one.")
    })
    :nothing_approved => framed("Nothing is learned yet", styles.warning, () => {
      ui.label("Press 2 to list the cycles, and approve some that went well.")
    })
    :running(awaited) => framed("Running cycle {number}", styles.good, () => {
      ui.label("Awaiting {words.listed(awaited)}")
    })
    :stalled(overdue) => {
      title = "STALLED in cycle {number}: {overdue.size.with_noun("signal", "signals")} overdue"
      framed(title, styles.alarm, () => show_overdue(machine, overdue))
    }
  }
}

fn framed(title: Str, border_style: Style, children: fn()) {
  ui.panel(title, height: :at_most(10), padding: (1, 0), border_style: border_style, children)
}

fn show_overdue(machine: Monitor, overdue: [Step]) {
  (some(current), some(now)) = (machine.latest, machine.now) else panic("a stall has a cycle")

  // When there are many, their names matter more than the details.
  if overdue.size > 3 {
    ui.text(overdue.map(step => with_station(machine, step)).join(", "), style: styles.alarm)
  } else {
    for step in overdue {
      details = explanation(machine, current, now, step)
      ui.styled_text([
        Run { text: with_station(machine, step), style: styles.alarm },
        Run { text: " {details}" },
      ])
    }
  }

  if current.unreadable_line is some(line) {
    ui.text("Line {line} of the log is unreadable, and may be the signal.", style: styles.warning)
  }
}

fn with_station(machine: Monitor, step: Step) -> Text {
  if machine.usual.order.stations is some(given) and given.of_step(step) is some(station) {
    return "[{given.names[station]}] {step}"
  }

  "{step}"
}

fn explanation(machine: Monitor, current: Cycle, now: Int, step: Step) -> Text {
  cue = machine.usual.timings[step].cue
  waited = now - current.last_time_of(cue.after)
  var text = "usually comes {words.duration(cue.usual)} after {words.origin(cue.after)}."
  text.add(" It has been {words.duration(waited)}.")

  if machine.seen.level(step.change.signal) == step.change.level {
    text.add(" It's {step.change.level.name} already, so it may be stuck.")
  } else if step.is_next_start {
    text.add(" The machine may just be idle.")
  }

  text
}
