// What the screen shows, and what each key does.
import extra/term_ui as ui
import extra/tui { Run, Style }
import ./app { App, Page, Question }
import ./chart_page
import ./lists
import ./monitor { Monitor }
import ./reference { Decision }
import ./status_panel
import ./styles

const notice_time = 6s
const faults_in_dialog = 5

// Returns what the user has just decided about the reference, for the caller to save.
pub fn show(edit state: App, machine: Monitor) -> Decision? {
  claim if result is not none {
    ui.is_pressed(key: :char('a')) returned true or ui.is_pressed(key: :char('y')) returned true
  }

  page_tabs(edit state, machine)
  status_panel.show(machine)

  var decision: Decision? = none
  match state.page {
    :cycle => decision = cycle_page(edit state, machine)
    :history => decision = history_page(edit state, machine)
    :slowing => lists.slowing_movements(machine)
    :order => lists.learned_order(machine.usual)
    :approved => approved_page(edit state, machine)
  }

  if ui.is_pressed(:char('q'), help: "quit") { ui.quit() }
  footer(edit state, machine)

  if state.question is some(question) and confirm(question) is some(is_yes) {
    if is_yes { decision = question.decision }
    state.question = none
  }

  decision
}

fn page_tabs(edit state: App, machine: Monitor) {
  for page in Page.all {
    if ui.is_pressed(:char(page.key)) { state.page = page }
  }

  ui.styled_text(
    Page.all.map(page => {
      has_news = page is :slowing and not machine.trends.is_empty()
      count = if has_news { " ({machine.trends.size})" } else { "" }
      style = if has_news { styles.warning } else { styles.plain }
      Run {
        text: " {page.key} {page.title}{count} ",
        style: Style { ..style, reverse: page == state.page },
      }
    }),
    wraps: false,
  )
}

fn cycle_page(edit state: App, machine: Monitor) -> Decision? {
  index = state.cycle_index(machine) else {
    ui.spacer()
    return none
  }

  chart_page.show(machine, index, state.fits_whole_cycle)
  if ui.is_pressed(:left, help: "older") and index > 0 { state.pick(index - 1, machine) }
  if ui.is_pressed(:right, help: "newer") { state.pick(index + 1, machine) }
  if ui.is_pressed(:char('l'), help: "live") { state.picked = none }
  if ui.is_pressed(:char('z'), help: "zoom") { state.fits_whole_cycle = not state.fits_whole_cycle }
  approval_keys(edit state, machine, index)
}

fn history_page(edit state: App, machine: Monitor) -> Decision? {
  state.pick(lists.history(machine, state.cycle_index(machine) else 0), machine)
  if ui.is_pressed(:enter, help: "draw") { state.page = :cycle }
  approval_keys(edit state, machine, try state.cycle_index(machine))
}

fn approval_keys(edit state: App, machine: Monitor, index: Size) -> Decision? {
  if ui.is_pressed(:char('a'), help: "approve") {
    return state.ask_to_approve(machine.seen.cycle(index), machine.usual)
  }

  if ui.is_pressed(:char('w'), help: "withdraw") {
    one = machine.seen.cycle(index)
    if machine.is_approved(one) {
      state.ask_to_withdraw(one)
    } else {
      state.notice = "That cycle isn't approved."
    }
  }

  none
}

fn approved_page(edit state: App, machine: Monitor) {
  state.approved_row = lists.approved(machine, state.approved_row)
  one = machine.usual.order.approved.get(state.approved_row) else return
  if ui.is_pressed(:char('w'), help: "withdraw") { state.ask_to_withdraw(one) }
}

fn footer(edit state: App, machine: Monitor) {
  if machine.seen.last_unreadable_line is some(line) {
    count = machine.seen.unreadable_count.with_noun("unreadable line", "unreadable lines")
    ui.label("The log has {count}. The last is line {line}.", style: styles.warning)
  }

  if not state.notice.is_empty() {
    ui.text(state.notice, style: Style { bold: true })

    // The timer is named after the notice, so a new notice gets its full time.
    if ui.after(state.notice, notice_time) { state.notice.clear() }
  }

  ui.key_help()
}

// Returns the answer, once there is one.
fn confirm(question: Question) -> Bool? {
  (title, consequence) = match question.decision {
    :approve(_) => ("Approve a faulty cycle?", "If you do, all of this will count as normal.")
    :withdraw(one) =>
      ("Withdraw this approval?", "The cycle that began at {one.began} won't be learned from.")
  }

  var answer: Bool? = none
  ui.dialog("confirm", title, width: :fixed(70), () => {
    for fault in question.faults.first_items(faults_in_dialog) {
      ui.text("! {fault}", style: styles.warning)
    }

    if question.faults.size > faults_in_dialog {
      ui.label("  and {question.faults.size - faults_in_dialog} more", style: styles.warning)
    }

    ui.text(consequence)
    if ui.is_pressed(:char('y'), help: "yes") { answer = true }
    if ui.is_pressed(:char('n'), help: "no") or ui.is_pressed(:escape) { answer = false }
    ui.key_help()
  })

  answer
}
