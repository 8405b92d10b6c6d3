// Cuts the log into cycles, and remembers all of them.
import ./cycle { Cycle }
import ./ignored { Ignored }
import ./log { Change, Entry, Level, Millis }
import ./packed { PackedChange, PackedCycle }
import ./signals { Signals }
import ./tally { Tallies }

// A time that's further back than this, in milliseconds, is taken for a restart.
const max_step_back = 1000

pub type History {
  pub readonly start: Change,
  // These signals' changes are recorded, so that an approval can save them. `whole_cycle` has them,
  // and `cycle` doesn't.
  pub readonly ignored: Ignored,
  // The latest time since the last restart.
  pub readonly clock: Millis = 0,
  // Goes up whenever a line ends the silence, by moving the clock or by being a change that isn't
  // ignored.
  pub readonly heard_count: Size = 0,
  pub readonly unreadable_count: Size = 0,
  pub readonly last_unreadable_line: Int? = none,
  // Goes up whenever a cycle changes.
  pub readonly revision: Size = 0,
  pub readonly signals: Signals = Signals(),
  pub readonly cycles: List<PackedCycle> = [],
  pub readonly tallies: Tallies = Tallies(),  // of the changes in `cycles`
  // The changes that have come since the clock last moved, each with the time on its line.
  since_clock_moved: Set<(Millis, Change)> = Set(),
}
  claim not @ignored.has(@start.signal)
  claim every method except [running_cycle] { @is_revision_of(old self) }

// While the revision is the same, so is every cycle.
pub spec fn History.is_revision_of(self, earlier: History) -> Bool {
  @start == earlier.start
    and identical(@ignored, earlier.ignored)
    and @revision >= earlier.revision
    and if @revision == earlier.revision {
      identical(@cycles, earlier.cycles) and identical(@signals, earlier.signals)
    }
}

pub fn History.new(start: Change, take ignored: Ignored = Ignored {}) -> History {
  require not ignored.has(start.signal)

  History { start, ignored }
}

pub fn History.cycle_count(self) -> Size { @cycles.size }

// All but a cycle that's running.
pub fn History.ended_count(self) -> Size {
  if @running_time() is none { @cycles.size } else { @cycles.size - 1 }
}

// Returns none if that isn't known.
pub fn History.level(self, signal: Str) -> Level? { @signals.level(signal) }

// Every signal that the log has mentioned, and that isn't ignored.
pub fn History.signal_names(self) -> List<Text> {
  @signals.names().filter(signal => not @ignored.has(signal))
}

// How long the last cycle has run by the log's clock, unless it has ended.
pub fn History.running_time(self) -> Millis? {
  last = try @cycles.last()
  if last.progress is :running { Millis(@clock - last.began) } else { none }
}

pub fn History.add_line(edit self, line: [u8], number: Int) {
  match log.parse_line(line) {
    :entry(entry) => @add(entry)
    :blank => {}
    :unreadable => {
      @revision += 1
      @unreadable_count += 1
      @last_unreadable_line = number
      if edit @running_cycle() is some(running) and running.unreadable_line is none {
        running.unreadable_line = number
      }
    }
  }
}

// An entry that repeats a signal's level only moves the clock, so adding one twice does no harm.
pub fn History.add(edit self, entry: Entry) {
  // Only a step back of over a second stops a cycle from being watched, or turns its time back.
  claim if entry.at >= old @clock - 1000 and (old self).running_time() is some(before) {
    @running_time() is some(after)
      and (after == before + max(entry.at - old @clock, 0)
        or (entry.change == @start and @cycle_count() == (old self).cycle_count() + 1))
  }

  // As with a heartbeat, an ignored signal's line only ends the silence by moving the clock.
  claim if @ignored.has(entry.change.signal) and @clock == old @clock {
    @heard_count == old @heard_count
  }

  is_restart = entry.at < @clock - max_step_back
  moves_clock = is_restart or entry.at > @clock
  if is_restart { @restart() }
  if moves_clock { @move_clock(entry.at) }

  change = entry.change
  if @level(change.signal) == change.level { return }
  if @ignored.has(change.signal) { return @record(change) }

  // A change only comes twice at one time if the log's clock stands still. That mustn't end the
  // silence, or a blinking lamp would hide a stall.
  if not moves_clock and @since_clock_moved.add((entry.at, change)) { @heard_count += 1 }
  if change == @start { return @begin_cycle(entry) }
  @record(change)
}

fn History.move_clock(edit self, to: Millis) {
  @clock = to
  @heard_count += 1
  @since_clock_moved.clear()
}

// The machine or its logger has been restarted, so any signal may have moved unseen.
fn History.restart(edit self) {
  @revision += 1
  if edit @running_cycle() is some(running) { running.progress = :cut_off }
  @signals.forget_levels()
}

// Ends the running cycle, if there is one. The start belongs to both cycles.
fn History.begin_cycle(edit self, entry: Entry) {
  levels_at_start = @signals.snapshot()
  @record(entry.change)
  if edit @running_cycle() is some(running) {
    running.progress = :finished
    running.changes.shrink_to_fit()
  }

  @cycles.push(PackedCycle { stamp: entry.stamp, began: @clock, levels_at_start })
  @record(entry.change)
}

fn History.record(edit self, change: Change) {
  @revision += 1
  id = @signals.apply(change)
  at = @running_time() else return
  @tallies.add(id, @cycles.size - 1)
  edit running = @running_cycle() else return
  running.changes.push(PackedChange { id, at })
}

fn History.running_cycle(self) -> edit PackedCycle? {
  edit last = try @cycles.last()
  if last.progress is :running { last } else { none }
}

pub fn History.began(self, index: Size) -> Str { @cycles[index].stamp }

// Whether the signal was known to be off when this cycle began.
pub fn History.began_off(self, index: Size, signal: Str) -> Bool {
  @signals.was_off(signal, @cycles[index].levels_at_start)
}

pub fn History.length(self, index: Size) -> Millis {
  changes = @cycles[index].changes
  changes.last_where(change => not @ignored.has(@signals.name_of(change.id)))?.at else 0
}

// The oldest cycle is at 0.
pub fn History.cycle(self, index: Size) -> Cycle {
  require index < @cycle_count()
  claim every step, _ in result.times { not @ignored.has(step.change.signal) }

  @cycles[index].unpack(@signals, @start, @ignored)
}

// The same with the ignored signals, which may have far more changes than the rest.
pub fn History.whole_cycle(self, index: Size) -> Cycle {
  require index < @cycle_count()

  @cycles[index].unpack(@signals, @start, Ignored {})
}
