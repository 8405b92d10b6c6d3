// The pages that are lists. One with a selected row takes it, and returns it as the keys moved it.
import extra/term_ui as ui
import extra/tui { Run, Style }
import ./cycle { Cycle }
import ./fault { Fault, faults_of }
import ./monitor { Monitor }
import ./normal { Normal }
import ./slowing { Trend }
import ./styles
import ./timing { Lag }
import ./words

pub fn history(machine: Monitor, selected: Size) -> Size {
  count = machine.seen.cycle_count()
  columns = [
    ui.TableColumn { title: "Cycle", width: :fixed(max("{count}".size, 5)), align: :right },
    ui.TableColumn { title: "Began", width: :fit },
    ui.TableColumn { title: "Length", width: :fixed(11), align: :right },
    ui.TableColumn { title: "Verdict" },
  ]

  ui.table_list("history", columns, count, selected, (row, column) => match column {
    0 => ui.label("{row + 1}", align: :right)
    1 => ui.label(machine.seen.began(row))
    2 => ui.label(words.duration(machine.seen.length(row)), align: :right)
    else => {
      listed = machine.cycle(row)
      (text, style) = verdict(listed, faults_of(listed, machine.usual), machine)
      ui.label(text, style: style)
    }
  })
}

pub fn verdict(judged: Cycle, faults: [Fault], machine: Monitor) -> (Text, Style) {
  if machine.is_approved(judged) { return ("✓ approved", styles.good) }
  if faults.first() is some(first) {
    more = if faults.size > 1 { ", and {faults.size - 1} more" } else { "" }
    return ("! {first}{more}", styles.warning)
  }

  if judged.progress is :running { return ("unfinished", styles.muted) }
  if machine.usual.order.approved.is_empty() { return ("finished", styles.plain) }
  ("normal", styles.plain)
}

pub fn slowing_movements(machine: Monitor) {
  if machine.trends.is_empty() {
    ui.text(why_no_trends(machine))
    return ui.spacer()
  }

  ui.scroll_list("slowing", machine.trends.size, row => {
    trend = machine.trends[row]
    waits = if trend.has_waits { ", not counting waits" } else { "" }
    ui.styled_text([
      Run { text: "{trend.step}", style: Style { ..styles.warning, bold: true } },
      Run { text: " takes {trend.percent()}% longer after {words.origin(trend.after)}{waits}" },
    ])

    lags = trend.lags.map(words.duration).join(" → ")
    ui.text("{bars(trend)} {lags}, over {trend.cycle_count.with_commas()} cycles")
    ui.label("")
  })
}

fn why_no_trends(machine: Monitor) -> Text {
  count = machine.seen.ended_count()
  if machine.usual.timings.is_empty() { return "No movements are known until a cycle is approved." }
  if count < slowing.cycles_needed {
    return "It takes {slowing.cycles_needed} cycles to see a trend, and the log has {count}."
  }

  "No movement has been gradually slowing."
}

// The bars go from the shortest lag to the longest.
fn bars(trend: Trend) -> Text {
  heights = "▁▂▃▄▅▆▇".char_list()
  ordered = trend.lags.sorted()
  (low, high) = (ordered[0], ordered[ordered.size - 1])
  trend.lags.map(lag => "{heights[(lag - low) * heights.size / (high - low + 1)]}").join("")
}

// Only direct orderings are listed, since the rest follow from them.
pub fn learned_order(usual: Normal) {
  schedule = usual.schedule()
  ui.label("What held in every approved cycle ({usual.order.approved.size}):", style: styles.muted)
  ui.scroll_list("order", schedule.size, row => {
    step = schedule[row].1
    ui.styled_text([
      Run { text: "{step}", style: Style { bold: true } },
      Run { text: " comes {placement(usual.timings[step].gate)}" },
    ])
  })
}

fn placement(lag: Lag) -> Text {
  if lag.longest == 0 { return "at the start" }
  (shortest, longest) = (words.duration(lag.shortest), words.duration(lag.longest))
  range = if shortest == longest { longest } else { "{shortest} to {longest}" }
  "{range} after {words.origin(lag.after)}"
}

pub fn approved(machine: Monitor, selected: Size) -> Size {
  cycles = machine.usual.order.approved
  columns = [
    ui.TableColumn { title: "Began", width: :fit },
    ui.TableColumn { title: "Length", width: :fixed(11), align: :right },
    ui.TableColumn { title: "Changes", width: :fixed(7), align: :right },
  ]

  ui.table_list("approved", columns, cycles.size, selected, (row, column) => match column {
    0 => ui.label(cycles[row].began)
    1 => ui.label(words.duration(cycles[row].length()), align: :right)
    else => ui.label("{cycles[row].times.size - 1}", align: :right)  // without the next start
  })
}
