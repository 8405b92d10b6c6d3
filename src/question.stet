// The dialog that asks before a decision is carried out.
import extra/term_ui as ui
import ./approval
import ./cycle { Cycle, Step }
import ./fault { Fault }
import ./monitor { Monitor }
import ./order { always_happens }
import ./reference { Decision }
import ./styles

const fault_rows = 5
const fault_and_loss_rows = 12

pub spec fn was_pressed(letter: Char) -> Bool { ui.is_pressed(key: :char(letter)) returned true }

spec fn loses_a_step(decision: Decision, machine: Monitor) -> Bool {
  decision is :approve(one) and any step: Step {
    always_happens(machine.whole_approvals, step) and not one.times.has(step)
  }
}

// Returns the answer, once there is one.
pub fn confirm(decision: Decision, machine: Monitor) -> Bool? {
  claim (result == true)
    == if loses_a_step(decision, machine) { was_pressed('Y') } else { was_pressed('y') }
  claim if result == true and decision is :approve(one) {
    any list_findings(listed, steps) returned _ {
      listed == approval.excused_by(one, machine) and steps == approval.lost_by(one, machine)
    }
  }

  match decision {
    :approve(one) =>
      confirm_approval(approval.excused_by(one, machine), approval.lost_by(one, machine))
    :withdraw(one) => confirm_withdrawal(one)
  }
}

fn confirm_approval(faults: [Fault], lost: [Step]) -> Bool? {
  claim (result == true) == if lost.is_empty() { was_pressed('y') } else { was_pressed('Y') }
  claim if result == true { list_findings(faults, lost) returned _ }

  // A cycle with no fault is only asked about if it lacks an ignored step.
  (title, consequence) = if faults.is_empty() {
    ("Approve this cycle?", "It lacks ignored changes, which a run without --ignore awaits.")
  } else {
    ("Approve a faulty cycle?", "If you do, all of this will count as normal.")
  }

  dialog(title, if lost.is_empty() { 'y' } else { 'Y' }, () => {
    list_findings(faults, lost)
    ui.text(consequence)
    if not lost.is_empty() {
      ui.text("Those changes could no longer be named in a stall.", style: styles.alarm)
      ui.text("Only a capital Y approves.", style: styles.alarm)
    }
  })
}

fn confirm_withdrawal(one: Cycle) -> Bool? {
  dialog("Withdraw this approval?", 'y', () => {
    ui.text("The cycle that began at {one.began} won't be learned from.")
  })
}

fn dialog(title: Str, yes_key: Char, contents: fn()) -> Bool? {
  var answer: Bool? = none
  ui.dialog("confirm", title, width: :fixed(70), () => {
    contents()
    if ui.is_pressed(:char(yes_key), help: "yes") {
      answer = true
    } else if ui.is_pressed(:char('n'), help: "no") or ui.is_pressed(:escape) {
      answer = false
    }

    ui.key_help()
  })

  answer
}

// The lost steps share the faults' list, so that the same keys scroll through both.
fn list_findings(faults: [Fault], lost: [Step]) {
  var counts = faults.size.with_noun("fault", "faults"), rows = fault_rows
  if not lost.is_empty() {
    counts.add(", and {lost.size.with_noun("change", "changes")} would no longer be awaited")
    rows = fault_and_loss_rows
  }

  ui.text("It has {counts}:")
  ui.scroll_list("findings", faults.size + lost.size, height: :at_most(rows), row => {
    if row < faults.size {
      ui.text("! {faults[row]}", style: styles.warning)
    } else {
      ui.text("- {lost[row - faults.size]} would no longer be awaited", style: styles.alarm)
    }
  })
}
