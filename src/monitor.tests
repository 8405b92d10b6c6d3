import io
import system { FakeDisk }
import ./samples { go, history_of, press_log, step }

with Fs, Disk, FileInfo, FileControl = FakeDisk.new()

// Has approved these cycles, and follows a log that's empty so far.
fn watching(approved: [Cycle]) -> (Monitor, Follower) {
  io.save("m.log", "")
  var seen = History.new(go)
  source = Follower.open("m.log", edit seen)
  (Monitor.new(seen, approved), source)
}

test "as the log grows and approvals change, the trends are those of a new monitor" {
  first = history_of("{press_log(0)}2 go on").cycle(0)
  var (machine, source) = watching([first])
  for at in 0..40 {
    io.append_lines("m.log", press_log(2 * at, clamped: 400 + 2 * at))
    machine.follow(edit source, 0s)
    expect machine.trends == Monitor.new(machine.seen, [first]).trends
  }

  expect machine.trends.map(trend => copy trend.step) == [step("clamped on")]
  machine.relearn([])
  expect machine.trends.is_empty()
}

test "nothing is blamed while the log is gone, and the stall is back when it is" {
  var (machine, source) = watching([history_of("{press_log(0)}2 go on").cycle(0)])
  io.append_lines("m.log", "0 go on\n9 go on\n")
  machine.follow(edit source, 0s)
  expect machine.status() == :stalled([step("go off")])

  io.rename("m.log", "away.log")
  machine.follow(edit source, 0s)
  expect machine.status() is :log_lost(_)

  io.rename("away.log", "m.log")
  machine.follow(edit source, 0s)
  expect machine.status() == :stalled([step("go off")]) and machine.seen.cycle_count() == 1
}

test "after the machine is restarted in a jam, a signal that has come isn't blamed" {
  var (machine, source) = watching([history_of("{press_log(0)}2 go on").cycle(0)])
  io.append_lines("m.log", "60 go on\n60.1 go off\n60.4 clamped on\n")
  machine.follow(edit source, 0s)

  // The clamp let go while the power was off, and the new log counts from zero.
  io.save("m.log", "0 go on\n0.1 go off\n0.4 clamped on\n")
  machine.follow(edit source, 0s)
  machine.set_silence(9s)
  expect machine.status() == :stalled([step("fed on")])
}
