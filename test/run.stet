// Types into the built monitor, PROGRAM, on a terminal of its own, and checks what it draws.
import exec
import file_details
import io
import random
import settings
import tasks
import extra/tui
import /src/bagger/machine as bagger

const home = "\x1b[H"
const up = "\x1b[A"

unique type Running { child: exec.Child, screen: tui.Pane }

fn start(has_stations: Bool = false, ignores_lamp: Bool = false) -> Running {
  program = settings.text("PROGRAM") else panic("PROGRAM isn't set")
  options = exec.Start {
    input: :terminal,
    output: :terminal,
    rows: 24,
    columns: 80,
    input_permit: exec.any_input(),
  }

  first = exec.any_argument("cycle on")
  started = if has_stations {
    exec.start("{program} m.log normal.json --start {first} --stations stations", options)
  } else if ignores_lamp {
    exec.start("{program} m.log normal.json --start {first} --ignore lamp", options)
  } else {
    exec.start("{program} m.log normal.json --start {first}", options)
  }

  :started(child) = take started else panic("it didn't start")
  Running { child, screen: tui.Pane.new(80, 24, 0) }
}

// Types the keys, and plays the program's output on a terminal emulator until that shows `text`.
fn Running.press(edit self, keys: Str, text: Str) {
  terminal = Exec.stream(@child, :input) else panic("it has no terminal")
  terminal.add(keys.bytes)
  tasks.limit_waits(40s, () => {
    while not @screen.frame(0).text().contains(text) {
      _ = @screen.push(terminal.next() else break)
    }
  }) catch _ {}

  shown = @screen.frame(0).text()
  if not shown.contains(text) { panic("it didn't show {text}, but {shown}") }
}

fn Running.press_within(edit self, limit: Duration, keys: Str, text: Str) {
  began = Clock.monotonic()
  @press(keys, text)
  taken = Clock.monotonic() - began
  if taken >= limit { panic("it took {taken} to show {text}") }
}

fn Running.quit(edit self) {
  terminal = Exec.stream(@child, :input) else panic("it has no terminal")
  terminal.add("q".bytes)

  // Read to the end, since it can't end while the terminal's buffer is full.
  while tasks.limit_waits(10s, () => terminal.next()) is not none {}
  if not exec.wait_for_end(@child) is :exited(0) { panic("it didn't end cleanly") }
}

// The walk that README.md describes.
fn find_the_jam() {
  lines = bagger.events().map(event => "{event.line()}\n")
  half = lines.size / 2
  io.save("m.log", lines[..half].join(""))

  var monitor = start()
  monitor.press("", "Nothing is learned yet")
  monitor.press("2{home}{"ay".repeat(12)}", "Approved the cycle that began at 29.395")

  io.rename("m.log", "m.log.1")
  io.save("m.log", lines[half..].join(""))
  monitor.press("", "STALLED in cycle 64: 1 signal overdue")
  monitor.press("", "jaws_closed on usually comes 320 ms after jaws_valve on")
  monitor.press("3", "Slowing (1)")
  monitor.press("", "jaws_closed on takes")
  monitor.quit()

  var restarted = start()
  restarted.press("", "jaws_closed on usually comes")
  restarted.quit()
}

// A hundred signals run for 10,000 cycles, and then a lamp blinks through a night's stall.
fn follow_a_large_log() {
  io.remove("normal.json")
  io.save_with("m.log", durable: false, add => {
    for cycle in 0..=10_000 {
      add("{cycle * 3} cycle on\n{cycle * 3} cycle off\n")
      for signal in 100..200 {
        if cycle == 10_000 and signal == 180 { break }
        add("{cycle * 3}.{signal} switch_{signal} on\n")
      }

      if cycle == 10_000 { break }
      for signal in 100..200 { add("{cycle * 3 + 1}.{signal} switch_{signal} off\n") }
    }

    for second in 30_001..80_000 { add("{second} lamp on\n{second}.5 lamp off\n") }
  })

  var monitor = start()
  monitor.press("", "Nothing is learned yet")
  monitor.press("2{home}{"a".repeat(50)}", "Approved the cycle that began at 147.")
  monitor.press("", "switch_180 on usually comes 1 ms after switch_179 on")
  monitor.press("1l", "Cycle 10001 began")
  monitor.press("3", "No movement has been gradually slowing")
  monitor.quit()
}

// A hundred switches all wear, and after 4,000 cycles they fail one by one over 6,000 more.
fn list_switches_that_have_failed() {
  io.remove("normal.json")
  io.save_with("m.log", durable: false, add => {
    for cycle in 0..10_000 {
      (stroke, working) = (100 + cycle / 25, min((10_000 - cycle) / 60, 100))
      add("{cycle * 60} cycle on\n{cycle * 60} cycle off\n")
      for switch in 0..working {
        millis = cycle * 60_000 + (switch + 1) * stroke
        add("{bagger.Event { millis, change: "switch_{switch} on" }.line()}\n")
      }

      for switch in 0..working { add("{cycle * 60 + 59} switch_{switch} off\n") }
    }
  })

  var teacher = start()
  teacher.press("", "Nothing is learned yet")
  teacher.press("2{home}{"a".repeat(12)}", "Approved the cycle that began at 660.")
  teacher.quit()

  var monitor = start()
  monitor.press_within(5s, "3", "Slowing (100)")
  monitor.press("", "switch_0 on takes")
  monitor.quit()
}

// Eight stations of twelve switches each go at their own pace, between four shared signals. In a
// jam, station 5 stops before its seventh switch, and the others finish their strokes.
fn parallel_cycle(began: Int, is_jammed: Bool, edit rng: random.Rng) -> List<bagger.Event> {
  var changes: List<(Int, Text)> = [(0, "cycle on"), (20, "cycle off")]
  for (from, level) in [(50, "on"), (1050, "off")] {
    for station in 0..8 {
      var at = from
      for switch in 0..12 {
        if is_jammed and station == 5 and switch == 6 { break }
        at += 30 + (station * 7 + switch * 13) % 40 + rng.between(0, 8)
        changes.push((at, "st{station}_switch_{switch} {level}"))
      }
    }

    if is_jammed { break }
    for index in 0..3 {
      changes.push((from + 950 + 10 * index, "index_{index} {level}"))
    }
  }

  changes
    .sorted_by(((at, _)) => at)
    .map(((at, change)) => bagger.Event { millis: began + at, change })
}

// No cycle is taken for faulty, or a question would stop the run of approvals.
fn watch_eight_stations() {
  io.remove("normal.json")
  io.save("stations", List.filled_by(8, station => "station {station}: st{station}_*\n").join(""))
  var rng = random.new(1), lines = ""
  for cycle in 0..=200 {
    for event in parallel_cycle(cycle * 3000, cycle == 200, edit rng) {
      lines.add("{event.line()}\n")
    }
  }

  io.save("m.log", "{lines}660 cycle off\n")
  var teacher = start(has_stations: true)
  teacher.press("", "Nothing is learned yet")
  teacher.press("2{home}{"a".repeat(200)}", "Approved the cycle that began at 597.000")
  teacher.quit()

  began = Clock.monotonic()
  var monitor = start(has_stations: true)
  monitor.press("", "STALLED in cycle 201: 1 signal overdue")
  taken = Clock.monotonic() - began
  if taken >= 1s { panic("it took {taken} to open") }

  monitor.press("", "[station 5] st5_switch_6 on usually comes")
  monitor.press("", "ms after st5_switch_5 on.")
  monitor.press("6", "station 5  12 signals   overdue st5_switch_6 on")
  monitor.press("", "station 7  12 signals   waiting")
  monitor.quit()
}

fn bottler_cycle(second: Int) -> Text {
  changes: List<(Int, Text)> = [
    (0, "cycle on"),
    (50, "cycle off"),
    (100, "fill_valve on"),
    (150, "cap_valve on"),
    (400, "fill_done on"),
    (600, "cap_done on"),
    (800, "index on"),
    (900, "fill_valve off"),
    (950, "cap_valve off"),
    (1000, "fill_done off"),
    (1100, "cap_done off"),
    (1500, "index off"),
  ]

  events = changes.map(((at, change)) => bagger.Event { millis: second * 1000 + at, change })
  events.map(event => "{event.line()}\n").join("")
}

// The first cycle to be approved has eight hours of a lamp that changes every 500 ms.
fn ignore_a_lamp() {
  io.remove("normal.json")
  var lines = bottler_cycle(10)
  end = 12 + 8 * 3600
  for second in 12..end { lines.add("{second} lamp on\n{second}.5 lamp off\n") }
  io.save("m.log", "{lines}{bottler_cycle(end)}{end + 2} cycle on\n")

  var teacher = start(ignores_lamp: true)
  teacher.press("", "Ignoring lamp")
  teacher.press_within(2s, "2{home}a", "Approved the cycle that began at 10")
  teacher.press("4", "cycle on (next cycle) comes 8 h 0 min after index off")
  shown = teacher.screen.frame(0).text()
  if shown.count(" comes ") != 13 or shown.contains("lamp") { panic("the order is {shown}") }
  teacher.quit()

  var monitor = start(ignores_lamp: true)
  monitor.press_within(2s, "", "Ignoring lamp")
  monitor.press_within(2s, "2{up}a", "changes would no longer be awaited")
  monitor.press("Y", "Approved the cycle that began at {end}")
  monitor.quit()
}

// Nothing writes to the pipe, so a read of it would never end.
fn refuse_a_pipe() {
  program = settings.text("PROGRAM") else panic("PROGRAM isn't set")
  io.save("m.log", "")
  file_details.make_pipe("pipe", 0o600)
  file_details.make_symlink("pipe", "link_to_pipe")
  for name in ["pipe", "link_to_pipe", "/dev/null"] {
    (file, first) = (exec.any_argument(name), exec.any_argument("cycle on"))
    as_reference = exec.run("{program} m.log {file} --start {first}", timeout: 10s)
    as_stations =
      exec.run("{program} m.log normal.json --start {first} --stations {file}", timeout: 10s)

    for (role, outcome) in [("reference", as_reference), ("stations", as_stations)] {
      if outcome.status is not :exited(1)
          or not outcome.error.contains("can't use the {role}")
          or not outcome.error.contains("a pipe, a socket or a device") {
        panic("{name} wasn't refused as the {role} for what it is")
      }
    }
  }
}

fn main() {
  refuse_a_pipe()
  find_the_jam()
  follow_a_large_log()
  list_switches_that_have_failed()
  watch_eight_stations()
  ignore_a_lamp()
}
