// The state of the interface, and what the user can do to it.
import ./cycle { Cycle }
import ./fault { Fault, faults_of }
import ./monitor { Monitor }
import ./normal { Normal }
import ./reference { Decision }

pub table Page | key: Char | title: Str {
  cycle        | '1'       | "Cycle"
  history      | '2'       | "History"
  slowing      | '3'       | "Slowing"
  order        | '4'       | "Order"
  approved     | '5'       | "Approved"
}

// A decision that waits for a yes.
pub data Question { decision: Decision, faults: List<Fault> = [] }

pub data App {
  page: Page = :cycle,
  // The cycle that the user picked from the history. With none, the pages follow the latest.
  picked: Size? = none,
  fits_whole_cycle: Bool = false,
  approved_row: Size = 0,
  question: Question? = none,
  notice: Text = "",
}

// Returns none until the log has a cycle.
pub fn App.cycle_index(self, machine: Monitor) -> Size? {
  @picked else Size.of(machine.seen.cycle_count() - 1)
}

pub fn App.pick(edit self, index: Size, machine: Monitor) {
  @picked = if index + 1 < machine.seen.cycle_count() { index } else { none }
}

// Returns the decision if it can be saved without asking.
pub fn App.ask_to_approve(edit self, one: Cycle, usual: Normal) -> Decision? {
  claim if result is some(decision) {
    decision is :approve(approved)
      and identical(approved, one)
      and one.progress is :finished
      and faults_of(one, usual).is_empty()
  }

  claim if one.progress is :finished and faults_of(one, usual).is_empty() { result is not none }

  if one.progress is not :finished {
    @notice = "That cycle hasn't finished, so it can't be approved."
    return none
  }

  faults = faults_of(one, usual)
  if faults.is_empty() { return :approve(one) }
  @question = Question { decision: :approve(one), faults }
  none
}

// The cycle may have left the log, and then this can't be undone.
pub fn App.ask_to_withdraw(edit self, one: Cycle) {
  @question = Question { decision: :withdraw(one) }
}

// Moves on after an approval, so that a run of good cycles takes one key each.
pub fn App.report_saved(edit self, decision: Decision, machine: Monitor) {
  match decision {
    :approve(one) => {
      @notice = "Approved the cycle that began at {one.began}."
      if @picked is some(index) { @pick(index + 1, machine) }
    }
    :withdraw(one) => @notice = "Withdrew the cycle that began at {one.began}."
  }
}
