// What the screen shows, and what each key does.
import extra/term_ui as ui
import extra/tui { Run, Style }
import ./app { App, Page }
import ./approval
import ./chart_page
import ./cycle { Step }
import ./fault { Fault }
import ./lists
import ./monitor { Monitor }
import ./order { always_happens }
import ./reference { Decision }
import ./stations_page
import ./status_panel
import ./styles

const notice_time = 6s
const fault_rows = 5
const fault_and_loss_rows = 12

spec fn was_pressed(letter: Char) -> Bool { ui.is_pressed(key: :char(letter)) returned true }

spec fn needs_no_question(decision: Decision, machine: Monitor) -> Bool {
  decision is :approve(one)
    and one.progress is :finished
    and approval.excused_by(one, machine).is_empty()
}

// Returns what the user has just decided about the reference, for the caller to save.
pub fn show(edit state: App, machine: Monitor) -> Decision? {
  claim if result is some(decision) {
    (was_pressed('a') and needs_no_question(decision, machine))
      or ((was_pressed('y') or was_pressed('Y'))
        and identical(old state.question, result)
        and any confirm(asked, given) returned some(true) {
          identical(asked, decision) and identical(given, machine)
        })
  }

  claim if confirm returned some(true) { identical(result, old state.question) }

  // Whatever was awaited before an approval still is afterward, unless Y was pressed. That goes for
  // a run that ignores nothing too.
  claim if result is some(:approve(one)) and not was_pressed('Y') {
    every step: Step {
      if always_happens(machine.whole_approvals, step) {
        always_happens(machine.whole_approvals + [one], step)
      }
    }
  }

  // This comes before the pages, so that an answer is never to a question that they've just asked.
  confirmed = take_answer(edit state, machine)
  page_tabs(edit state, machine)
  status_panel.show(machine)

  var decision: Decision? = none
  match state.page {
    :cycle => decision = cycle_page(edit state, machine)
    :history => decision = history_page(edit state, machine)
    :slowing => lists.slowing_movements(machine)
    :order => lists.learned_order(machine.usual)
    :approved => approved_page(edit state, machine)
    :stations => stations_page.show(machine)
  }

  if ui.is_pressed(:char('q'), help: "quit") { ui.quit() }
  footer(edit state, machine)
  confirmed else decision
}

// Shows the open question, if there is one, and returns its decision when the answer is yes.
fn take_answer(edit state: App, machine: Monitor) -> Decision? {
  is_yes = try confirm(try state.question, machine)
  answered = state.question.take()
  if is_yes { answered } else { none }
}

fn page_tabs(edit state: App, machine: Monitor) {
  for page in Page.all {
    if ui.is_pressed(:char(page.key)) { state.page = page }
  }

  ui.styled_text(
    Page.all.map(page => {
      has_news = page is :slowing and not machine.trends.is_empty()
      count = if has_news { " ({machine.trends.size})" } else { "" }
      style = if has_news { styles.warning } else { styles.plain }
      Run {
        text: " {page.key} {page.title}{count} ",
        style: Style { ..style, reverse: page == state.page },
      }
    }),
    wraps: false,
  )
}

fn cycle_page(edit state: App, machine: Monitor) -> Decision? {
  if not machine.seen.ignored.patterns.is_empty() {
    ui.text("Ignoring {machine.seen.ignored}", style: styles.warning)
  }

  index = state.cycle_index(machine) else {
    ui.spacer()
    return none
  }

  chart_page.show(machine, index, state.fits_whole_cycle, state.station)
  if ui.is_pressed(:left, help: "older") and index > 0 { state.pick(index - 1, machine) }
  if ui.is_pressed(:right, help: "newer") { state.pick(index + 1, machine) }
  if ui.is_pressed(:char('l'), help: "live") { state.picked = none }
  if ui.is_pressed(:char('z'), help: "zoom") { state.fits_whole_cycle = not state.fits_whole_cycle }
  if machine.stations() is some(given) and ui.is_pressed(:char('s'), help: "filter") {
    state.next_station(given)
  }

  approval_keys(edit state, machine, index)
}

fn history_page(edit state: App, machine: Monitor) -> Decision? {
  state.pick(lists.history(machine, state.cycle_index(machine) else 0), machine)
  if ui.is_pressed(:enter, help: "draw") { state.page = :cycle }
  approval_keys(edit state, machine, try state.cycle_index(machine))
}

fn approval_keys(edit state: App, machine: Monitor, index: Size) -> Decision? {
  if ui.is_pressed(:char('a'), help: "approve") {
    return state.ask_to_approve(machine.seen.whole_cycle(index), machine)
  }

  if ui.is_pressed(:char('w'), help: "withdraw") {
    if approval.saved_copy(index, machine) is some(one) {
      state.ask_to_withdraw(one)
    } else {
      state.notice = "That cycle isn't approved."
    }
  }

  none
}

fn approved_page(edit state: App, machine: Monitor) {
  state.approved_row = lists.approved(machine, state.approved_row)
  one = machine.whole_approvals.get(state.approved_row) else return
  if ui.is_pressed(:char('w'), help: "withdraw") { state.ask_to_withdraw(one) }
}

fn footer(edit state: App, machine: Monitor) {
  if machine.seen.last_unreadable_line is some(line) {
    count = machine.seen.unreadable_count.with_noun("unreadable line", "unreadable lines")
    ui.label("The log has {count}. The last is line {line}.", style: styles.warning)
  }

  if not state.notice.is_empty() {
    ui.text(state.notice, style: Style { bold: true })

    // The timer is named after the notice, so a new notice gets its full time.
    if ui.after(state.notice, notice_time) { state.notice.clear() }
  }

  ui.key_help()
}

spec fn loses_a_step(question: Decision, machine: Monitor) -> Bool {
  question is :approve(one) and any step: Step {
    always_happens(machine.whole_approvals, step) and not one.times.has(step)
  }
}

// Returns the answer, once there is one.
fn confirm(question: Decision, machine: Monitor) -> Bool? {
  claim (result == true)
    == if loses_a_step(question, machine) { was_pressed('Y') } else { was_pressed('y') }
  claim if result == true and question is :approve(one) {
    any list_findings(listed, steps) returned _ {
      listed == approval.excused_by(one, machine) and steps == approval.lost_by(one, machine)
    }
  }

  faults = if question is :approve(one) { approval.excused_by(one, machine) } else { [] }
  lost = if question is :approve(one) { approval.lost_by(one, machine) } else { [] }
  (title, consequence) = match question {
    :approve(_) if faults.is_empty() =>
      ("Approve this cycle?", "It lacks ignored changes, which a run without --ignore awaits.")
    :approve(_) => ("Approve a faulty cycle?", "If you do, all of this will count as normal.")
    :withdraw(one) =>
      ("Withdraw this approval?", "The cycle that began at {one.began} won't be learned from.")
  }

  var answer: Bool? = none
  ui.dialog("confirm", title, width: :fixed(70), () => {
    if question is :approve(_) { list_findings(faults, lost) }
    ui.text(consequence)
    if not lost.is_empty() {
      ui.text("Those changes could no longer be named in a stall.", style: styles.alarm)
      ui.text("Only a capital Y approves.", style: styles.alarm)
    }

    if ui.is_pressed(:char(if lost.is_empty() { 'y' } else { 'Y' }), help: "yes") {
      answer = true
    } else if ui.is_pressed(:char('n'), help: "no") or ui.is_pressed(:escape) {
      answer = false
    }

    ui.key_help()
  })

  answer
}

// The lost steps share the faults' list, so that the same keys scroll through both.
fn list_findings(faults: [Fault], lost: [Step]) {
  var counts = faults.size.with_noun("fault", "faults"), rows = fault_rows
  if not lost.is_empty() {
    counts.add(", and {lost.size.with_noun("change", "changes")} would no longer be awaited")
    rows = fault_and_loss_rows
  }

  ui.text("It has {counts}:")
  ui.scroll_list("findings", faults.size + lost.size, height: :at_most(rows), row => {
    if row < faults.size {
      ui.text("! {faults[row]}", style: styles.warning)
    } else {
      ui.text("- {lost[row - faults.size]} would no longer be awaited", style: styles.alarm)
    }
  })
}
