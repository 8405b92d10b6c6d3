// All that's known about the machine: what its log says, and what's normal for it.
import ./cycle { Cycle, Step }
import ./fault { Fault, faults_of }
import ./follower { Follower }
import ./history { History }
import ./ignored { Ignored }
import ./normal { Normal, every_stop_is_noticed }
import ./order { always_happens, comes_next, is_ordered }
import ./slowing { Trend }
import ./stations { Stations }

pub type Monitor {
  pub readonly seen: History,
  // The cycles as the reference has them. `usual` is learned from them without the ignored signals.
  pub readonly approved: List<Cycle>,
  pub readonly usual: Normal,
  // The last cycle of `seen`, which is too slow to unpack or copy for each frame if a long stop has
  // filled it with a blinking lamp.
  pub readonly latest: Frozen<Cycle>?,
  // How long that cycle has run, unless it has ended.
  pub readonly now: Int? = none,
  pub readonly trends: List<Trend> = [],
  pub readonly log_problem: Text? = none,
}
  claim is_last_cycle(@seen, @latest)
  claim is_learned_from(@usual, @approved, @seen.ignored)
  claim every method except [relearn] {
    identical(@usual, old @usual) and identical(@approved, old @approved)
  }
  claim every method { identical(@seen.ignored, old @seen.ignored) }
  claim every method { identical(@usual.order.stations, old @usual.order.stations) }

spec fn is_last_cycle(seen: History, latest: Frozen<Cycle>?) -> Bool {
  match latest {
    some(last) =>
      seen.cycle_count() > 0 and identical(last, Frozen.of(seen.cycle(seen.cycle_count() - 1)))
    none => seen.cycle_count() == 0
  }
}

spec fn is_learned_from(usual: Normal, approved: [Cycle], left_out: Ignored) -> Bool {
  usual.order.approved.size == approved.size and every at in 0..approved.size {
    identical(usual.order.approved[at], left_out.strip(approved[at]))
  }
}

pub type Status =
  | log_lost(problem: Text)
  | between_cycles
  | nothing_approved
  | running(awaited: List<Step>)
  | stalled(overdue: List<Step>)

pub fn Monitor.new(
  take seen: History,
  take approved: List<Cycle>,
  take stations: Stations? = none,
) -> Monitor {
  claim identical(result.approved, approved) and identical(result.seen.ignored, seen.ignored)
  claim identical(result.usual.order.stations, stations)

  latest = last_cycle(seen)
  usual = Normal.learn(approved.map(one => seen.ignored.strip(one)), stations)
  var created = Monitor { seen, approved, usual, latest }
  created.refresh_trends()
  created.set_silence(0s)
  created
}

// Reads the log's new lines. The logger may hold a line back for as long as `log_delay`.
pub fn Monitor.follow(edit self, edit source: Follower, log_delay: Duration) {
  claim identical(@usual, old @usual)
  claim never uses files except [files.read]

  // Time that has passed since the log was read can't be held against the machine.
  claim never uses Clock except [Follower.poll]
  claim (@log_problem is none) == Follower.poll returned _
  claim match @seen.running_time() {
    some(logged) => any Follower.silence(_) returned silence {
      @now == logged + max(silence - log_delay, 0s).ms()
    }
    none => @now is none
  }

  (revision, ended_count) = (@seen.revision, @seen.ended_count())
  @log_problem = none
  source.poll(edit @seen) catch e { @log_problem = "{e}" }
  if @seen.revision != revision { @latest = last_cycle(@seen) }
  if @seen.ended_count() != ended_count { @refresh_trends() }
  @set_silence(max(source.silence() - log_delay, 0s))
}

pub fn Monitor.relearn(edit self, take approved: List<Cycle>) {
  claim identical(@approved, approved)

  @usual = Normal.learn(approved.map(one => @seen.ignored.strip(one)), @usual.order.stations)
  @approved = approved
  @refresh_trends()
}

pub fn Monitor.stations(self) -> read Stations? { try @usual.order.stations }

pub fn Monitor.cycle(self, index: Size) -> Frozen<Cycle> {
  claim identical(result, Frozen.of(@seen.cycle(index)))

  if index == @seen.cycle_count() - 1 and @latest is some(last) { return last }
  Frozen.of(@seen.cycle(index))
}

pub fn Monitor.is_approved(self, wanted: Cycle) -> Bool {
  claim result
    == any one in @usual.order.approved { one.began == wanted.began and one.times == wanted.times }

  @usual.order.approved.any(one => one.is_same_as(wanted))
}

// The reference's own copy of a cycle that `is_approved`. If another log had that cycle too, their
// ignored signals may differ.
pub fn Monitor.approval_of(self, index: Size) -> Cycle? {
  (whole, judged) = (@seen.whole_cycle(index), @cycle(index))
  at = @approved.find_where(one => one.is_same_as(whole))
    else @usual.order.approved.find_where(one => one.is_same_as(judged))

  @approved[try at]
}

// The faults of a cycle that still has its ignored signals.
pub fn Monitor.faults_of(self, whole: Cycle) -> List<Fault> {
  faults_of(@seen.ignored.strip(whole), @usual)
}

// The steps that would no longer be awaited if this cycle were approved. An approval outlasts this
// run, so ignored steps count too, and come last.
pub fn Monitor.lost_by(self, whole: Cycle) -> List<Step> {
  claim every step: Step {
    result.has(step) == (always_happens(@approved, step) and not whole.times.has(step))
  }

  prove every step: Step {
    always_happens(@usual.order.approved, step)
      == (always_happens(@approved, step) and not @ignores(step))
  }

  @usual.lost_by(whole) + @ignored_lost_by(whole)
}

fn Monitor.ignored_lost_by(self, whole: Cycle) -> List<Step> {
  claim every step: Step {
    result.has(step)
      == (@ignores(step) and always_happens(@approved, step) and not whole.times.has(step))
  }

  first = @approved.first() else return []
  first.times.keys().filter(step => {
    @seen.ignored.has(step.change.signal)
      and not whole.times.has(step)
      and @approved.all(one => one.times.has(step))
  })
}

// The signals of the log and of the approved cycles, except those that are ignored.
pub fn Monitor.signals(self) -> List<Text> {
  var signals = Set.of(@seen.signals())
  for step in @usual.allowed { signals.add(step.change.signal) }
  for one in @usual.order.approved { signals.extend(one.on_at_start) }
  signals.keys()
}

pub fn Monitor.set_silence(edit self, silence: Duration) {
  claim match @seen.running_time() {
    some(logged) => @now == logged + silence.ms()
    none => @now is none
  }

  @now = @seen.running_time().map(logged => logged + silence.ms())
}

fn Monitor.refresh_trends(edit self) { @trends = slowing.trends(@seen, @usual) }

fn last_cycle(seen: History) -> Frozen<Cycle>? {
  Frozen.of(seen.cycle(try Size.of(seen.cycle_count() - 1)))
}

spec fn Monitor.ignores(self, step: Step) -> Bool { @seen.ignored.has(step.change.signal) }

pub spec fn Monitor.is_judging(self) -> Bool {
  @log_problem is none
    and @latest is not none
    and @now is not none
    and not @usual.order.approved.is_empty()
}

pub spec fn Monitor.comes_next(self, step: Step) -> Bool {
  @latest is some(current) and comes_next(@usual.order, current, step)
}

pub spec fn Monitor.is_overdue(self, step: Step) -> Bool {
  @latest is some(current) and @now is some(now) and @usual.is_overdue(current, now, step)
}

pub fn Monitor.status(self) -> Status {
  claim if result is :stalled(blamed) {
    @latest is some(current) and every step in blamed { comes_next(@usual.order, current, step) }
  }

  claim if result is :stalled(named) | :running(named) {
    every step in named { not @ignores(step) }
  }

  claim match result {
    :log_lost(problem) => @log_problem == problem
    :between_cycles => @log_problem is none and (@latest is none or @now is none)
    :nothing_approved => @log_problem is none and @usual.order.approved.is_empty()
    :running(awaited) => @is_judging() and every step: Step {
      not @is_overdue(step) and awaited.has(step) == @comes_next(step)
    }
    :stalled(blamed) => @is_judging()
      and not blamed.is_empty()
      and every step: Step { blamed.has(step) == @is_overdue(step) }
  }

  // Without the log, silence says nothing about the machine.
  if @log_problem is some(problem) { return :log_lost(problem) }
  current = @latest else return :between_cycles
  now = @now else return :between_cycles
  if @usual.order.approved.is_empty() { return :nothing_approved }

  overdue = @usual.overdue(current, now)
  if overdue.is_empty() { :running(@usual.order.awaited(current)) } else { :stalled(overdue) }
}

// Ignoring a signal takes its steps out of what's learned, and no others.
pub proof fn only_ignored_steps_are_dropped(machine: Monitor, step: Step) {
  claim always_happens(machine.usual.order.approved, step)
    == (always_happens(machine.approved, step) and not machine.ignores(step))
}

pub proof fn nothing_is_timed_from_an_ignored_step(machine: Monitor, step: Step, other: Step) {
  require machine.ignores(step)
  claim not machine.usual.timings.has(step)
  claim not is_ordered(machine.usual.order, step, other)
  claim if machine.usual.timings.get(other) is some(learned) {
    not learned.gate.after.has(step) and not learned.cue.after.has(step)
  }
}

pub proof fn no_fault_names_an_ignored_step(machine: Monitor, index: Size, fault: Fault) {
  require index < machine.seen.cycle_count()
  require fault.is_true_of(machine.seen.cycle(index), machine.usual)
  claim match fault {
    :missing(step) | :late(step, _) | :unexpected(step) => not machine.ignores(step)
    :early(step, predecessor) => not machine.ignores(step) and not machine.ignores(predecessor)
    :unreadable(_) | :cut_off => true
  }

  if fault is :missing(step) { only_ignored_steps_are_dropped(machine, step) }
}

// As in `every_stop_is_noticed`, but nothing is asked of the ignored signals, which may be in every
// approved cycle and go on changing.
pub proof fn no_ignored_signal_hides_a_stop(
  machine: Monitor,
  current: Cycle,
  missing: Step,
  stopped: Size,
  length: Size,
  now: Int,
) {
  require always_happens(machine.approved, missing), not machine.ignores(missing)
  require not current.times.has(missing)
  require every step, at in current.times {
    if always_happens(machine.approved, step) and not machine.ignores(step) { at <= stopped }
  }

  require every one in machine.approved { one.is_within(length) }
  require 4 * (now - stopped - 250) > 5 * length
  claim any step: Step { machine.usual.is_overdue(current, now, step) }

  prove every step: Step {
    always_happens(machine.usual.order.approved, step)
      == (always_happens(machine.approved, step) and not machine.ignores(step))
  } by {
    only_ignored_steps_are_dropped(machine, step)
  }

  every_stop_is_noticed(machine.usual, current, missing, stopped, length, now)
}
