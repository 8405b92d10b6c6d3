// Remembers which cycles had a change, so that they can be found without going through the log.
import ./signals { ChangeId }

pub type Tallies { by_change: List<Tally> = [] }

pub fn Tallies.new() -> Tallies { Tallies {} }

// The cycles have to be given in order.
pub fn Tallies.add(edit self, change: ChangeId, cycle: Size) {
  while @by_change.size <= change { @by_change.push(Tally {}) }
  @by_change[change].add(cycle)
}

// Keeps the cycles that had the change at least this many times.
pub fn Tallies.narrow(self, among: Selection, change: ChangeId, count: Size) -> Selection {
  if @by_change.get(change) is some(own) { own.narrow(among, count) } else { Selection {} }
}

// Each cycle in `from..until` had the change `count` times. A regular change needs only one run.
type Run { from: Size, until: Size, count: Size }

type Tally { runs: List<Run> = [] }

fn Tally.add(edit self, cycle: Size) {
  if edit @runs.last() is some(last) and last.from == cycle {
    last.count += 1
    return
  }

  // The last run is of one cycle, whose count is now final.
  if @runs.size >= 2 {
    (before, last) = (@runs[@runs.size - 2], @runs[@runs.size - 1])
    if before.until == last.from and before.count == last.count {
      @runs[@runs.size - 2].until = last.until
      @runs.truncate(@runs.size - 1)
    }
  }

  @runs.push(Run { from: cycle, until: cycle + 1, count: 1 })
}

fn Tally.narrow(self, among: Selection, count: Size) -> Selection {
  var kept = Selection {}, (run_at, span_at) = (0, 0)
  while @runs.get(run_at) is some(run) and among.spans.get(span_at) is some(span) {
    if run.count >= count {
      kept.add(max(run.from, span.from), min(run.until, span.until))
    }

    if run.until < span.until { run_at += 1 } else { span_at += 1 }
  }

  kept
}

// `rank` is how many of the selected cycles come before `from`.
type Span { from: Size, until: Size, rank: Size }

// Some of the log's cycles, in order.
pub type Selection { spans: List<Span> = [], pub readonly size: Size = 0 }

pub fn Selection.first(count: Size) -> Selection {
  var all = Selection {}
  all.add(0, count)
  all
}

fn Selection.add(edit self, from: Size, until: Size) {
  if from >= until { return }
  @spans.push(Span { from, until, rank: @size })
  @size += until - from
}

// The index in the log of the selected cycle that has this many before it.
pub fn Selection.at(self, rank: Size) -> Size {
  require rank < @size

  span = @spans[@spans.partition_point(one => one.rank <= rank) - 1]
  span.from + rank - span.rank
}
