// Follows a log as it grows, even if it's rotated, emptied or replaced by a longer copy.
import io
import ./history { History }
import ./log
import ./ordinary_file

// A file is taken to be the one that was being read if it has these last bytes in the same place.
const tail_size = 256

// How much of a file has been read. `partial` is a line whose end hasn't arrived.
type Position { offset: Size = 0, lines: Size = 0, tail: List<u8> = [], partial: List<u8> = [] }

pub unique type Follower {
  path: Path,
  file: io.File,
  position: Position,
  // When a line last ended the silence.
  last_heard: MonotonicTime,
  // When the last poll began. What has been written since may not have been read.
  last_polled: MonotonicTime,
}

// Reads all that the log has so far. The machine may have stopped long ago, so the file's age
// counts as silence.
pub fn Follower.open(path: Path, edit seen: History) -> Follower {
  file = ordinary_file.open(path)
  var position = Position {}
  position.read_on(file, edit seen)
  age = max(Clock.now() - file.stat().modified.moment(), 0s)
  now = Clock.monotonic()
  Follower { path, file, position, last_heard: now - age, last_polled: now }
}

// The machine's clock may differ from this computer's, so the time now is taken to be the log's
// latest time and this much more.
pub fn Follower.silence(self) -> Duration { max(@last_polled - @last_heard, 0s) }

// Adds what has been written since the last call.
pub fn Follower.poll(edit self, edit seen: History) {
  claim never uses files except [files.read]
  claim seen.is_revision_of(old seen)

  @last_polled = Clock.monotonic()

  // After a rotation, the old file may still have lines for us.
  is_intact = @position.is_in(@file)
  if is_intact { @read_on(edit seen) }

  // A logger may go on with the old file for a while after the new one is made.
  latest = ordinary_file.open(@path)
  if is_intact and latest.size() == 0 { return }

  if not @position.is_in(latest) { @position.begin_again(edit seen) }
  @file = latest
  @read_on(edit seen)
}

fn Follower.read_on(edit self, edit seen: History) {
  before = seen.heard_count
  @position.read_on(@file, edit seen)
  if seen.heard_count != before { @last_heard = Clock.monotonic() }
}

fn Position.is_in(self, file: io.File) -> Bool {
  file.read_exact(@offset - @tail.size, @tail.size) == @tail
}

// The old file's last line will never be ended, so it's judged as it stands.
fn Position.begin_again(edit self, edit seen: History) {
  if not @partial.is_empty() { seen.add_line(@partial, @lines + 1) }
  self = Position {}
}

fn Position.read_on(edit self, file: io.File, edit seen: History) {
  var chunk = List<u8>()
  while file.read_more(@offset, edit chunk) {
    @add(chunk, edit seen)
    chunk.clear()
  }

  // Some loggers only end a line when they begin the next, and waiting for that would blame the
  // last signal of all. If a line has all three fields, it's used now, and is a repeat later.
  if log.parse_line(@partial) is :entry(entry) { seen.add(entry) }
}

fn Position.add(edit self, chunk: [u8], edit seen: History) {
  @offset += chunk.size
  @tail = (@tail + chunk.last_items(tail_size)).last_items(tail_size)

  // A logger that doesn't append keeps its place in an emptied file, and zeros fill the gap.
  is_at_top = @lines == 0 and @partial.is_empty()
  var rest = if is_at_top { chunk[chunk.skip(0, "\0")..] } else { chunk }
  while rest.cut('\n') is (end_of_line, some(after)) {
    @partial.extend(end_of_line)
    @lines += 1
    seen.add_line(@partial, @lines)
    @partial.clear()
    rest = after
  }

  @partial.extend(rest)
}
