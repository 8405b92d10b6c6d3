import file_details
import sim
import system { FakeDisk }
import tasks
import ./log { Millis }
import ./samples { cycle_of, go, press_cycle, so_far }

with Fs, Disk, FileInfo, FileControl = FakeDisk.new()

fn save(decision: Decision) -> Reference {
  save_decision("normal.json", Reference.new(go), decision)
}

fn approve(one: Cycle) -> Reference { save(:approve(one)) }

fn saved_cycles() -> List<Cycle> {
  if load("normal.json", none) is some(found) { found.cycles } else { [] }
}

test "approvals are saved once each, and can be withdrawn" {
  expect load("normal.json", go) is none
  (first, second) = (press_cycle(), press_cycle(fed: 300))
  for one in [first, second, first] { _ = approve(one) }
  expect saved_cycles() == [first, second]

  expect save(:withdraw(first)).cycles == [second]
  expect saved_cycles() == [second]
}

test "an unfinished cycle can't be approved" {
  unfinished = each(so_far(press_cycle(), 500), cycle_of("5 go on; 1 go off"))
  expect approve(unfinished) fails Refusal.unfinished
  expect not io.exists("normal.json")
}

test "a file that isn't a reference, or has an unfinished cycle, is refused and left alone" {
  _ = approve(press_cycle())
  good = io.read_text("normal.json")
  bad = each("", "0 go on\n", good.first_bytes(40), good.replace("finished", "running"))
  io.save("normal.json", bad)

  expect load("normal.json", go) fails json.Error { .. }
  expect approve(press_cycle(fed: 300)) fails json.Error { .. }
  expect io.read_text("normal.json") == bad
}

test "a folder is refused, and so is a pipe, a device or a link to one" {
  io.make_folders("folder")
  file_details.make_pipe("pipe", 0o600)
  expect load("folder", go) fails io.Error { reason: :is_folder, .. }

  paths: List<Path> = ["pipe", "/dev/null"]
  path = each(paths)
  file_details.make_symlink(path, "link")
  expect load(path, go) fails io.Error { reason: :not_file, .. }
  expect load("link", go) fails io.Error { reason: :not_file, .. }
}

test "a link to an ordinary file is followed, even before that file is made" {
  file_details.make_symlink("kept.json", "normal.json")
  expect load("normal.json", go) is none
  _ = approve(press_cycle())
  expect saved_cycles() == [press_cycle()] and io.exists("kept.json")
}

test "cycles with different starts aren't mixed" {
  _ = approve(press_cycle())
  other = Change { signal: "go", level: :off }
  expect load("normal.json", other) fails Refusal.other_start(go)
  expect save_decision(
    "normal.json",
    Reference.new(other),
    :approve(press_cycle()),
  ) fails Refusal.other_start(go)
}

test "whatever the log calls a signal, its cycle reads back" (name: Text) {
  signal = each(name, " {name}\u{b}", "\u{c}{name} on")
  line = each("1,{signal},on", "1 {signal} on")
  var seen = samples.history_of("0 go on; 1 go off")
  seen.add_line(line, 3)
  seen.add_line("2 go on", 4)
  _ = approve(seen.cycle(0))
  expect saved_cycles() == [seen.cycle(0)]
}

test "any finished cycle reads back as the one that's learned from" (
  changes: List<(u16, Bool, log.Level)>,
) {
  var lines = "0 b on; 0 go on; ?", second = 0
  for (gap, is_a, level) in changes {
    second += gap
    lines.add("; {second} {if is_a { "a" } else { "b" }} {level.name}")
  }

  one = cycle_of("{lines}; {second} go off; {second} go on")
  expect approve(one).cycles == [one] and saved_cycles() == [one]
  expect saved_cycles()[0].times.keys() == one.times.keys()
}

test "monitors that approve at the same time keep each other's cycles" {
  _ = tasks.map([300, 310, 320], at => approve(press_cycle(fed: Millis(at))))
  expect saved_cycles().size == 3
}

test "a cycle is known by when it began and by its times, so neither is enough" {
  first = press_cycle()
  other = each(Cycle { ..press_cycle(), began: "9" }, press_cycle(fed: 501))
  for one in [first, other] { _ = approve(one) }
  expect save(:withdraw(first)).cycles == [other]
}

test "a withdrawal and approvals at the same time all take effect" {
  (kept, withdrawn) = (press_cycle(), press_cycle(fed: 300))
  (second, third) = (press_cycle(fed: 310), press_cycle(fed: 320))
  for one in [kept, withdrawn] { _ = approve(one) }

  decisions: List<Decision> = [:approve(second), :withdraw(withdrawn), :approve(third)]
  results = simulate(only: [], () => { tasks.map(decisions, decision => save(decision)) })

  expect results[0].has(second) and not results[1].has(withdrawn) and results[2].has(third)
  expect saved_cycles() == [kept, second, third] or saved_cycles() == [kept, third, second]
}
