// What the screen shows, and what each key does.
import extra/term_ui as ui
import extra/tui { Run, Style }
import ./app { App, Page }
import ./approval
import ./chart_page
import ./cycle { Step }
import ./lists
import ./monitor { Monitor }
import ./order { always_happens }
import ./question { confirm, was_pressed }
import ./reference { Decision }
import ./stations_page
import ./status_panel
import ./styles

const notice_time = 6s

spec fn needs_no_question(decision: Decision, machine: Monitor) -> Bool {
  decision is :approve(one)
    and one.progress is :finished
    and approval.excused_by(one, machine).is_empty()
}

// Returns what the user has just decided about the reference, for the caller to save.
pub fn show(edit state: App, machine: Monitor) -> Decision? {
  claim if result is some(decision) {
    (was_pressed('a') and needs_no_question(decision, machine))
      or ((was_pressed('y') or was_pressed('Y'))
        and identical(old state.question, result)
        and any confirm(asked, given) returned some(true) {
          identical(asked, decision) and identical(given, machine)
        })
  }

  claim if confirm returned some(true) { identical(result, old state.question) }

  // Whatever was awaited before an approval still is afterward, unless Y was pressed. That goes for
  // a run that ignores nothing too.
  claim if result is some(:approve(one)) and not was_pressed('Y') {
    every step: Step {
      if always_happens(machine.whole_approvals, step) {
        always_happens(machine.whole_approvals + [one], step)
      }
    }
  }

  // This comes before the pages, so that an answer is never to a question that they've just asked.
  confirmed = take_answer(edit state, machine)
  page_tabs(edit state, machine)
  status_panel.show(machine)

  var decision: Decision? = none
  match state.page {
    :cycle => decision = cycle_page(edit state, machine)
    :history => decision = history_page(edit state, machine)
    :slowing => lists.slowing_movements(machine)
    :order => lists.learned_order(machine.usual)
    :approved => approved_page(edit state, machine)
    :stations => stations_page.show(machine)
  }

  if ui.is_pressed(:char('q'), help: "quit") { ui.quit() }
  footer(edit state, machine)
  confirmed else decision
}

// Shows the open question, if there is one, and returns its decision when the answer is yes.
fn take_answer(edit state: App, machine: Monitor) -> Decision? {
  is_yes = try confirm(try state.question, machine)
  answered = state.question.take()
  if is_yes { answered } else { none }
}

fn page_tabs(edit state: App, machine: Monitor) {
  for page in Page.all {
    if ui.is_pressed(:char(page.key)) { state.page = page }
  }

  ui.styled_text(
    Page.all.map(page => {
      has_news = page is :slowing and not machine.trends.is_empty()
      count = if has_news { " ({machine.trends.size})" } else { "" }
      style = if has_news { styles.warning } else { styles.plain }
      Run {
        text: " {page.key} {page.title}{count} ",
        style: Style { ..style, reverse: page == state.page },
      }
    }),
    wraps: false,
  )
}

fn cycle_page(edit state: App, machine: Monitor) -> Decision? {
  if not machine.seen.ignored.patterns.is_empty() {
    ui.text("Ignoring {machine.seen.ignored}", style: styles.warning)
  }

  index = state.cycle_index(machine) else {
    ui.spacer()
    return none
  }

  chart_page.show(machine, index, state.fits_whole_cycle, state.station)
  if ui.is_pressed(:left, help: "older") and index > 0 { state.pick(index - 1, machine) }
  if ui.is_pressed(:right, help: "newer") { state.pick(index + 1, machine) }
  if ui.is_pressed(:char('l'), help: "live") { state.picked = none }
  if ui.is_pressed(:char('z'), help: "zoom") { state.fits_whole_cycle = not state.fits_whole_cycle }
  if machine.stations() is some(given) and ui.is_pressed(:char('s'), help: "filter") {
    state.next_station(given)
  }

  approval_keys(edit state, machine, index)
}

fn history_page(edit state: App, machine: Monitor) -> Decision? {
  state.pick(lists.history(machine, state.cycle_index(machine) else 0), machine)
  if ui.is_pressed(:enter, help: "draw") { state.page = :cycle }
  approval_keys(edit state, machine, try state.cycle_index(machine))
}

fn approval_keys(edit state: App, machine: Monitor, index: Size) -> Decision? {
  if ui.is_pressed(:char('a'), help: "approve") {
    return state.ask_to_approve(machine.seen.whole_cycle(index), machine)
  }

  if ui.is_pressed(:char('w'), help: "withdraw") {
    if approval.saved_copy(index, machine) is some(one) {
      state.ask_to_withdraw(one)
    } else {
      state.notice = "That cycle isn't approved."
    }
  }

  none
}

fn approved_page(edit state: App, machine: Monitor) {
  state.approved_row = lists.approved(machine, state.approved_row)
  one = machine.whole_approvals.get(state.approved_row) else return
  if ui.is_pressed(:char('w'), help: "withdraw") { state.ask_to_withdraw(one) }
}

fn footer(edit state: App, machine: Monitor) {
  if machine.seen.last_unreadable_line is some(line) {
    count = machine.seen.unreadable_count.with_noun("unreadable line", "unreadable lines")
    ui.label("The log has {count}. The last is line {line}.", style: styles.warning)
  }

  if not state.notice.is_empty() {
    ui.text(state.notice, style: Style { bold: true })

    // The timer is named after the notice, so a new notice gets its full time.
    if ui.after(state.notice, notice_time) { state.notice.clear() }
  }

  ui.key_help()
}
