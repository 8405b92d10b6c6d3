import io
import sim
import system { FakeDisk }
import tasks
import ./log
import ./samples { go, history_of, ignored_by, press_log, stamp, step }

with Fs, Disk, FileInfo, FileControl = FakeDisk.new()

// Has approved these cycles, and follows a log that's empty so far.
fn watching(approved: [Cycle], ignoring: Str? = none) -> (Monitor, Follower) {
  io.save("m.log", "")
  var seen = History.new(go, ignored_by(ignoring))
  source = Follower.open("m.log", edit seen)
  (Monitor.new(seen, approved), source)
}

test "as the log grows and approvals change, the trends are those of a new monitor" {
  first = history_of("{press_log(0)}2 go on").cycle(0)
  var (machine, source) = watching([first])
  for at in 0..40 {
    io.append_lines("m.log", press_log(2 * at, clamped: 400 + 2 * at))
    machine.follow(edit source, 0s)
    expect machine.trends == Monitor.new(machine.seen, [first]).trends
  }

  expect machine.trends.map(trend => copy trend.step) == [step("clamped on")]
  machine.relearn([])
  expect machine.trends.is_empty()
}

test "nothing is blamed while the log is gone, and the stall is back when it is" {
  var (machine, source) = watching([history_of("{press_log(0)}2 go on").cycle(0)])
  io.append_lines("m.log", "0 go on\n9 go on\n")
  machine.follow(edit source, 0s)
  expect machine.status() == :stalled([step("go off")])

  io.rename("m.log", "away.log")
  machine.follow(edit source, 0s)
  expect machine.status() is :log_lost(_)

  io.rename("away.log", "m.log")
  machine.follow(edit source, 0s)
  expect machine.status() == :stalled([step("go off")]) and machine.seen.cycle_count() == 1
}

test "after the machine is restarted in a jam, a signal that has come isn't blamed" {
  var (machine, source) = watching([history_of("{press_log(0)}2 go on").cycle(0)])
  io.append_lines("m.log", "60 go on\n60.1 go off\n60.4 clamped on\n")
  machine.follow(edit source, 0s)

  // The clamp let go while the power was off, and the new log counts from zero.
  io.save("m.log", "0 go on\n0.1 go off\n0.4 clamped on\n")
  machine.follow(edit source, 0s)
  machine.set_silence(9s)
  expect machine.status() == :stalled([step("fed on")])
}

// What a logger writes in each tenth of a second, besides the press's changes.
type Chatter = nothing | heartbeat | lamp | unreadable

fn chatter_line(chatter: Chatter, tenth: Int, time: Str) -> Text {
  match chatter {
    :nothing => ""
    :heartbeat => "{time} power on\n"
    :lamp => "{time} lamp {tenth % 2}\n"
    :unreadable => "?\n"
  }
}

const tenths_run = 60

// Runs the press in real time until it jams, and returns what's blamed in each tenth of a second.
// `clock` turns the true time into the one that the logger writes.
fn blamed_live(jams_at: Int, chatter: Chatter, clock: fn(Int) -> Int) -> List<List<Step>> {
  var (machine, source) = watching([history_of("{press_log(0)}2 go on").cycle(0)])
  lines = "{press_log(10)}{press_log(12)}{press_log(14)}".lines().map(line => log.parse_line(line))
  var blamed = List<List<Step>>()
  for tenth in 0..tenths_run {
    now = 10_000 + tenth * 100
    time = stamp(clock(now))
    var written = chatter_line(chatter, tenth, time)
    for line in lines {
      if tenth < jams_at and line is :entry(entry) and entry.at == now {
        written.add("{time} {entry.change}\n")
      }
    }

    if not written.is_empty() { io.append_lines("m.log", written) }
    machine.follow(edit source, 0s)
    blamed.push(if machine.status() is :stalled(steps) { steps } else { [] })
    _ = tasks.sleep(100ms)
  }

  blamed
}

type StepBack = Int where 1 <= it <= 1000
type Tenth = Int where 1 <= it <= 25

test "a step back of up to a second raises no alarm, and puts off a stall by no more than that" (
  step_back: StepBack,
  steps_at: Tenth,
  jams_at: Tenth?,
  chatter: Chatter,
) {
  run_as_written()
  sim.set_max_delay(0ms)
  jam = jams_at else tenths_run
  truly = blamed_live(jam, chatter, now => now)
  blamed = blamed_live(jam, chatter, now => {
    if now >= 10_000 + steps_at * 100 { now - step_back } else { now }
  })

  expect truly[tenths_run - 1].is_empty() == (jams_at is none)
  for tenth, steps in blamed {
    expect steps.all(named => truly[tenth].has(named))
    if truly.get(tenth - step_back.ceil_div(100)) is some(due) {
      expect due.all(overdue => steps.has(overdue))
    }
  }
}

test "a lamp that blinks while the log's clock stands still doesn't hide a stall" {
  run_as_written()
  sim.set_max_delay(0ms)
  stands_at = 10_400 - each(0, 1, 1000)
  blamed = blamed_live(5, :lamp, now => if now > 10_400 { stands_at } else { now })
  for steps in blamed[20..] { expect steps == [step("fed on")] }
}

test "however an ignored lamp blinks, a stop is named, though the lamp is in every approved cycle" (
  steps_back: [StepBack; 30],
) {
  run_as_written()
  sim.set_max_delay(0ms)
  lit = history_of("0 go on; 0.1 lamp on; 0.2 lamp off; 0.3 fed on; 0.4 go off; 1 go on").cycle(0)
  var (machine, source) = watching([lit], ignoring: "lamp")
  io.append_lines("m.log", "10 go on\n")

  // The log's clock never moves, and the times on the lamp's lines differ.
  for tenth, step_back in steps_back {
    io.append_lines("m.log", "{stamp(10_000 - step_back)} lamp {tenth % 2}\n")
    machine.follow(edit source, 0s)
    expect (machine.status() == :stalled([step("fed on")])) == (tenth * 100 > 300 + 75 + 250)
    _ = tasks.sleep(100ms)
  }
}
