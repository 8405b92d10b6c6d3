// The state of the interface, and what the user can do to it.
import ./approval
import ./cycle { Cycle, Step }
import ./monitor { Monitor }
import ./order { always_happens, something_is_awaited }
import ./reference { Decision }
import ./stations { Station, Stations }

pub table Page | key: Char | title: Str {
  cycle        | '1'       | "Cycle"
  history      | '2'       | "History"
  slowing      | '3'       | "Slowing"
  order        | '4'       | "Order"
  approved     | '5'       | "Approved"
  stations     | '6'       | "Stations"
}

pub data App {
  page: Page = :cycle,
  // The cycle that the user picked from the history. With none, the pages follow the latest.
  picked: Size? = none,
  fits_whole_cycle: Bool = false,
  // The station that the chart is narrowed to. With none, it draws every signal.
  station: Station? = none,
  approved_row: Size = 0,
  // A decision that waits for a yes.
  question: Decision? = none,
  notice: Text = "",
}

// Returns none until the log has a cycle.
pub fn App.cycle_index(self, machine: Monitor) -> Size? {
  @picked else Size.of(machine.seen.cycle_count() - 1)
}

pub fn App.pick(edit self, index: Size, machine: Monitor) {
  @picked = if index + 1 < machine.seen.cycle_count() { index } else { none }
}

// After the last station, it goes back to all.
pub fn App.next_station(edit self, given: Stations) {
  next = if @station is some(station) { station + 1 } else { 0 }
  @station = if next < given.names.size { next } else { none }
}

// Takes the whole cycle, and returns the decision if it can be saved without asking.
pub fn App.ask_to_approve(edit self, one: Cycle, machine: Monitor) -> Decision? {
  claim if result is some(decision) {
    decision is :approve(approved)
      and identical(approved, one)
      and one.progress is :finished
      and approval.excused_by(one, machine).is_empty()
  }

  claim every step: Step {
    if result is not none and always_happens(machine.whole_approvals, step) { one.times.has(step) }
  }

  // A cycle with no fault is only asked about if it lacks an ignored step.
  claim if one.progress is :finished
      and approval.excused_by(one, machine).is_empty()
      and result is none {
    any step in approval.lost_by(one, machine) { machine.seen.ignored.has(step.change.signal) }
  } by {
    // If any other step were missing, one would be awaited, and that's a fault.
    if approval.lost_by(one, machine).first() is some(step)
        and not machine.seen.ignored.has(step.change.signal) {
      something_is_awaited(machine.usual.order, machine.seen.ignored.strip(one), step)
    }
  }

  claim if result is none and one.progress is :finished {
    @question is some(:approve(asked)) and identical(asked, one)
  } else {
    identical(@question, old @question)
  }

  if one.progress is not :finished {
    @notice = "That cycle hasn't finished, so it can't be approved."
    return none
  }

  if approval.excused_by(one, machine).is_empty() and approval.lost_by(one, machine).is_empty() {
    return :approve(one)
  }

  @question = :approve(one)
  none
}

// The cycle may have left the log, and then this can't be undone.
pub fn App.ask_to_withdraw(edit self, one: Cycle) { @question = :withdraw(one) }

// Moves on after an approval, so that a run of good cycles takes one key each.
pub fn App.report_saved(edit self, decision: Decision, machine: Monitor) {
  match decision {
    :approve(one) => {
      @notice = "Approved the cycle that began at {one.began}."
      if @picked is some(index) { @pick(index + 1, machine) }
    }
    :withdraw(one) => @notice = "Withdrew the cycle that began at {one.began}."
  }
}
