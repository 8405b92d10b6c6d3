// The pages that are tables. Each takes the selected row and returns it, as the keys moved it.
import extra/term_ui as ui
import extra/tui { Style }
import ./cycle { Cycle }
import ./fault { Fault, faults_of }
import ./monitor { Monitor }
import ./styles
import ./words

pub fn history(machine: Monitor, selected: Size) -> Size {
  count = machine.seen.cycle_count()
  columns = [
    ui.TableColumn { title: "Cycle", width: :fixed(max("{count}".size, 5)), align: :right },
    ui.TableColumn { title: "Began", width: :fixed(max(machine.latest?.began.size else 0, 5)) },
    ui.TableColumn { title: "Length", width: :fixed(11), align: :right },
    ui.TableColumn { title: "Verdict" },
  ]

  ui.table_list("history", columns, count, selected, (row, column) => match column {
    0 => ui.label("{row + 1}", align: :right)
    1 => ui.label(machine.seen.began(row))
    2 => ui.label(words.duration(machine.seen.length(row)), align: :right)
    else => {
      listed = machine.cycle(row)
      (text, style) = verdict(listed, faults_of(listed, machine.usual), machine)
      ui.label(text, style: style)
    }
  })
}

pub fn verdict(judged: Cycle, faults: [Fault], machine: Monitor) -> (Text, Style) {
  if machine.is_approved(judged) { return ("✓ approved", styles.good) }
  if faults.first() is some(first) {
    more = if faults.size > 1 { ", and {faults.size - 1} more" } else { "" }
    return ("! {first}{more}", styles.warning)
  }

  if judged.progress is :running { return ("unfinished", styles.muted) }
  if machine.usual.order.approved.is_empty() { return ("finished", styles.plain) }
  ("normal", styles.plain)
}

pub fn approved(machine: Monitor, selected: Size) -> Size {
  cycles = machine.usual.order.approved
  columns = [
    ui.TableColumn { title: "Began", width: :fixed(32) },
    ui.TableColumn { title: "Length", width: :fixed(11), align: :right },
    ui.TableColumn { title: "Changes", width: :fixed(7), align: :right },
  ]

  ui.table_list("approved", columns, cycles.size, selected, (row, column) => match column {
    0 => ui.label(cycles[row].began)
    1 => ui.label(words.duration(cycles[row].length()), align: :right)
    else => ui.label("{cycles[row].times.size - 1}", align: :right)  // without the next start
  })
}
