import sim
import system { FakeDisk }
import tasks
import ./samples { go, history_of }

with Fs, Disk, FileInfo, FileControl = FakeDisk.new()

const two_lines = "0 go on\n1 a on\n"

fn append(path: Path, bytes: [u8]) { io.open_to_write(path).add(bytes) }

fn follow(text: Str) -> (Follower, History) {
  io.save("m.log", text)
  var seen = History.new(go)
  follower = Follower.open("m.log", edit seen)
  (follower, seen)
}

test "it doesn't matter how the log's bytes are split between polls" (sizes: List<u8>) {
  text = "0 go on\r\n# é\n1 go off\nbad\n1.5 é 1\n1.75 é off\n2 go on\n3 a on\n"
  var (follower, seen) = follow("")
  var rest = text.bytes
  for size in sizes + [255] {
    piece = rest.first_items(Int(size))
    append("m.log", piece)
    follower.poll(edit seen)
    rest = rest[piece.size..]
  }

  expect seen == history_of(text)
}

test "a last line needs no line break, but half a line is left to wait" {
  expect follow("0 go on\n1 a on").1 == history_of(two_lines)
  expect follow("{two_lines}2 a of").1 == history_of(two_lines)
}

test "nothing is lost in a rotation" {
  var (follower, seen) = follow(two_lines)
  io.rename("m.log", "old.log")
  append("old.log", "2 b on\n")
  expect follower.poll(edit seen) fails io.Error { reason: :missing, .. }

  io.save("m.log", "")
  follower.poll(edit seen)
  append("old.log", "3 c on\n")
  append("m.log", "4 d on\n")
  follower.poll(edit seen)
  expect seen == history_of("{two_lines}2 b on; 3 c on; 4 d on")
}

test "a log that's emptied is read from its top, however far it has grown again" {
  var (follower, seen) = follow(two_lines)
  more = each("", "2 b on\n", "2 b on\n3 c on\n4 d on\n")
  io.open_to_write("m.log").resize(0)
  append("m.log", more)
  follower.poll(edit seen)
  expect seen == history_of("{two_lines}{more}")
}

test "a longer copy in the log's place isn't read twice" {
  var (follower, seen) = follow(two_lines)
  io.save("m.log", "{two_lines}2 b on\n")
  follower.poll(edit seen)
  expect seen == history_of("{two_lines}2 b on")
}

test "silence counts from the last line that moved the log's clock" {
  run_as_written()
  sim.set_max_delay(0ms)
  var (follower, seen) = follow(two_lines)
  append("m.log", "2 a on\n")
  follower.poll(edit seen)
  _ = tasks.sleep(5s)
  append("m.log", "# a comment\n")
  follower.poll(edit seen)
  expect follower.silence() == 5s
}

test "a clock that goes back ends the silence too" {
  run_as_written()
  sim.set_max_delay(0ms)
  var (follower, seen) = follow("{two_lines}{each("", "9 a on\n")}")
  _ = tasks.sleep(5s)
  append("m.log", "0 go off\n0 go on\n")
  follower.poll(edit seen)
  expect follower.silence() == 0s
}

test "of the lines that don't move the clock, only a change ends the silence" {
  run_as_written()
  sim.set_max_delay(0ms)
  (rest, silence) = each(("b on\n", 1s), ("b on", 1s), ("a on\n", 6s), ("?\n", 6s))
  var (follower, seen) = follow(two_lines)
  append("m.log", "2 a on\n")
  follower.poll(edit seen)
  _ = tasks.sleep(5s)
  append("m.log", "{each("1", "1.999", "2")} {rest}")
  follower.poll(edit seen)
  _ = tasks.sleep(1s)
  follower.poll(edit seen)
  expect follower.silence() == silence
}

test "only an ordinary file is followed" {
  io.make_folders("m.log")
  var seen = History.new(go)
  expect Follower.open("m.log", edit seen) fails io.Error { reason: :not_file, .. }
}

test "no line is lost when the log is emptied under a logger that keeps its place" {
  var (follower, seen) = follow(two_lines)
  file = io.open_to_write("m.log")
  file.resize(0)
  file.write_at(two_lines.size, "2 b on\n")
  follower.poll(edit seen)
  expect seen == history_of("{two_lines}2 b on")
}

test "half a line that's left at the end of a rotated log is unreadable" {
  var (follower, seen) = follow("{two_lines}2 b o")
  io.save("m.log", "3 c on\n")
  follower.poll(edit seen)
  expect seen.cycle(0).unreadable_line == 3
  expect seen == history_of("{two_lines}2 b o; 3 c on")
}

// A logger that doesn't append goes on at its old place in an emptied file, after a run of zeros.
type Restart = rotated | emptied | emptied_in_place

test "however a log begins again, and at whatever byte, a line is only lost with a warning" {
  text = "0 go on\n10 a on\n# note\n20.5 b on\r\n30 go off\n40 go on\n"
  (restart, at, polls_between) = (each(Restart.all), each(0..text.size), each(false, true))
  (before, after) = (text[..at], text[at..])
  var (follower, seen) = follow(before)
  match restart {
    :rotated => io.save("m.log", "")
    :emptied | :emptied_in_place => io.open_to_write("m.log").resize(0)
  }

  if polls_between { follower.poll(edit seen) }
  io.open_to_write("m.log").write_at(if restart is :emptied_in_place { at } else { 0 }, after)
  follower.poll(edit seen)

  is_whole = seen == history_of(text)
  if before.is_empty() or before.ends_with("\n") {
    expect is_whole
  } else {
    expect is_whole or seen.unreadable_count > 0
  }
}

test "a logger that dies at any byte is read as if its last line had been ended" {
  text = "0 go on\n10 a on\n# note\n20.5 b on\r\n"
  (before, after) = (text[..each(0..text.size)], "30 go off\n40 go on\n")
  var (follower, seen) = follow(before)
  io.save("m.log", after)
  follower.poll(edit seen)
  expect seen == history_of("{before}\n{after}")
}

test "the time that the monitor is busy after a poll isn't silence" {
  run_as_written()
  sim.set_max_delay(0ms)
  var (follower, seen) = follow(two_lines)
  append("m.log", "2 b on\n")
  follower.poll(edit seen)

  // The machine goes on while the monitor looks for trends.
  _ = tasks.sleep(1s)
  append("m.log", "3 c on\n")
  expect follower.silence() == 0s
}
