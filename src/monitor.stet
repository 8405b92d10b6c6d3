// All that's known about the machine: what its log says, and what's normal for it.
import ./cycle { Cycle, Step }
import ./fault { Fault }
import ./follower { Follower }
import ./history { History }
import ./ignored { Ignored }
import ./normal { Normal, every_stop_is_noticed }
import ./order { always_happens, comes_next, is_ordered }
import ./slowing { Trend }
import ./stations { Stations }

part proofs/monitor

pub type Monitor {
  pub readonly seen: History,
  // The approved cycles as the reference has them. Throughout the program, a cycle is called whole
  // if it still has the ignored signals. Any other lacks them, as those in `usual` do.
  pub readonly whole_approvals: List<Cycle>,
  pub readonly usual: Normal,
  // The last cycle of `seen`, which is too slow to unpack or copy for each frame if a long stop has
  // filled it with a blinking lamp.
  pub readonly latest: Frozen<Cycle>?,
  // How long that cycle has run, unless it has ended.
  pub readonly now: Int? = none,
  pub readonly trends: List<Trend> = [],
  pub readonly log_problem: Text? = none,
}
  claim is_last_cycle(@seen, @latest)
  claim is_learned_from(@usual, @whole_approvals, @seen.ignored)
  claim every method except [relearn] {
    identical(@usual, old @usual) and identical(@whole_approvals, old @whole_approvals)
  }
  claim every method { identical(@seen.ignored, old @seen.ignored) }
  claim every method { identical(@usual.order.stations, old @usual.order.stations) }

spec fn is_last_cycle(seen: History, latest: Frozen<Cycle>?) -> Bool {
  match latest {
    some(last) =>
      seen.cycle_count() > 0 and identical(last, Frozen.of(seen.cycle(seen.cycle_count() - 1)))
    none => seen.cycle_count() == 0
  }
}

spec fn is_learned_from(usual: Normal, whole_approvals: [Cycle], left_out: Ignored) -> Bool {
  usual.order.approved.size == whole_approvals.size and every at in 0..whole_approvals.size {
    identical(usual.order.approved[at], left_out.strip(whole_approvals[at]))
  }
}

pub type Status =
  | log_lost(problem: Text)
  | between_cycles
  | nothing_approved
  | running(awaited: List<Step>)
  | stalled(overdue: List<Step>)

pub fn Monitor.new(
  take seen: History,
  take whole_approvals: List<Cycle>,
  take stations: Stations? = none,
) -> Monitor {
  claim identical(result.whole_approvals, whole_approvals)
    and identical(result.seen.ignored, seen.ignored)
  claim identical(result.usual.order.stations, stations)

  latest = last_cycle(seen)
  usual = learn(whole_approvals, seen.ignored, stations)
  var created = Monitor { seen, whole_approvals, usual, latest }
  created.refresh_trends()
  created.set_silence(0s)
  created
}

// Reads the log's new lines. The logger may hold a line back for as long as `log_delay`.
pub fn Monitor.follow(edit self, edit source: Follower, log_delay: Duration) {
  claim never uses files except [files.read]

  // Time that has passed since the log was read can't be held against the machine.
  claim never uses Clock except [Follower.poll]
  claim (@log_problem is none) == Follower.poll returned _
  claim match @seen.running_time() {
    some(logged) => any Follower.silence(_) returned silence {
      @now == logged + max(silence - log_delay, 0s).ms()
    }
    none => @now is none
  }

  (revision, ended_count) = (@seen.revision, @seen.ended_count())
  @log_problem = none
  source.poll(edit @seen) catch e { @log_problem = "{e}" }
  if @seen.revision != revision { @latest = last_cycle(@seen) }
  if @seen.ended_count() != ended_count { @refresh_trends() }
  @set_silence(max(source.silence() - log_delay, 0s))
}

pub fn Monitor.relearn(edit self, take whole_approvals: List<Cycle>) {
  claim identical(@whole_approvals, whole_approvals)

  @usual = learn(whole_approvals, @seen.ignored, @usual.order.stations)
  @whole_approvals = whole_approvals
  @refresh_trends()
}

fn learn(whole_approvals: [Cycle], left_out: Ignored, take stations: Stations?) -> Normal {
  Normal.learn(whole_approvals.map(whole => left_out.strip(whole)), stations)
}

pub fn Monitor.stations(self) -> read Stations? { try @usual.order.stations }

pub fn Monitor.cycle(self, index: Size) -> Frozen<Cycle> {
  claim identical(result, Frozen.of(@seen.cycle(index)))

  if index == @seen.cycle_count() - 1 and @latest is some(last) { return last }
  Frozen.of(@seen.cycle(index))
}

pub fn Monitor.is_approved(self, wanted: Cycle) -> Bool {
  claim result
    == any one in @usual.order.approved { one.began == wanted.began and one.times == wanted.times }

  @usual.order.approved.any(one => one.is_same_as(wanted))
}

// The signals of the log and of the approved cycles, except those that are ignored.
pub fn Monitor.signals(self) -> List<Text> {
  var signals = Set.of(@seen.signal_names())
  for step in @usual.allowed { signals.add(step.change.signal) }
  for one in @usual.order.approved { signals.extend(one.on_at_start) }
  signals.keys()
}

pub fn Monitor.set_silence(edit self, silence: Duration) {
  claim match @seen.running_time() {
    some(logged) => @now == logged + silence.ms()
    none => @now is none
  }

  @now = @seen.running_time().map(logged => logged + silence.ms())
}

fn Monitor.refresh_trends(edit self) { @trends = slowing.trends(@seen, @usual) }

fn last_cycle(seen: History) -> Frozen<Cycle>? {
  Frozen.of(seen.cycle(try Size.of(seen.cycle_count() - 1)))
}

pub spec fn Monitor.ignores(self, step: Step) -> Bool { @seen.ignored.has(step.change.signal) }

pub spec fn Monitor.is_judging(self) -> Bool {
  @log_problem is none
    and @latest is not none
    and @now is not none
    and not @usual.order.approved.is_empty()
}

pub spec fn Monitor.comes_next(self, step: Step) -> Bool {
  @latest is some(current) and comes_next(@usual.order, current, step)
}

pub spec fn Monitor.is_overdue(self, step: Step) -> Bool {
  @latest is some(current) and @now is some(now) and @usual.is_overdue(current, now, step)
}

pub fn Monitor.status(self) -> Status {
  claim if result is :stalled(blamed) {
    @latest is some(current) and every step in blamed { comes_next(@usual.order, current, step) }
  }

  claim if result is :stalled(named) | :running(named) {
    every step in named { not @ignores(step) }
  }

  claim match result {
    :log_lost(problem) => @log_problem == problem
    :between_cycles => @log_problem is none and (@latest is none or @now is none)
    :nothing_approved => @log_problem is none and @usual.order.approved.is_empty()
    :running(awaited) => @is_judging() and every step: Step {
      not @is_overdue(step) and awaited.has(step) == @comes_next(step)
    }
    :stalled(blamed) => @is_judging()
      and not blamed.is_empty()
      and every step: Step { blamed.has(step) == @is_overdue(step) }
  }

  // Without the log, silence says nothing about the machine.
  if @log_problem is some(problem) { return :log_lost(problem) }
  current = @latest else return :between_cycles
  now = @now else return :between_cycles
  if @usual.order.approved.is_empty() { return :nothing_approved }

  overdue = @usual.overdue(current, now)
  if overdue.is_empty() { :running(@usual.order.awaited(current)) } else { :stalled(overdue) }
}
