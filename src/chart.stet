// Lays a cycle over the normal one, as a track for each signal.
import ./cycle { Cycle, Step }
import ./fault { Fault }
import ./log { Level }
import ./normal { Normal }

data Edge { at: Int, level: Level }

pub type Track {
  normal_edges: List<Edge> = [],
  is_always_on: Bool = false,  // in the approved cycles
  edges: List<Edge> = [],
  starts_on: Bool = false,
  marks: List<(Int, Cell)> = [],
}

pub table Cell | glyph: Str {
  blank        | " "
  off          | "·"
  normal_only  | "▂"
  current_only | "━"
  both         | "▅"
  absent       | "?"
  faulty       | "!"
}

// The signals of the normal cycle come first, in the order that they first move. `dropped` has
// the signals that are normally on throughout, but were off when this cycle began.
pub fn tracks(
  shown: Cycle,
  usual: Normal,
  faults: [Fault],
  overdue: [Step],
  dropped: [Text] = [],
) -> Map<Text, Track> {
  var by_signal = Map<Text, Track>()
  for (at, step) in usual.schedule() {
    edit track = by_signal.get_or_insert(step.change.signal, Track {})
    track.normal_edges.push(Edge { at, level: step.change.level })
  }

  for signal in shown.on_at_start {
    if edit by_signal.get(signal) is some(track) { track.starts_on = true }
  }

  for step, at in shown.times {
    edit track = by_signal.get_or_insert(step.change.signal, Track {})
    if track.edges.is_empty() { track.starts_on = step.change.level is :off }
    track.edges.push(Edge { at, level: step.change.level })
  }

  for signal in dropped {
    if not by_signal.has(signal) { by_signal[signal] = Track {} }
  }

  for signal in usual.always_on {
    if edit by_signal.get(signal) is some(track) { track.is_always_on = true }
  }

  for fault in faults {
    match fault {
      :early(step, _) | :late(step, _) | :unexpected(step) => {
        by_signal[step.change.signal].marks.push((shown.times[step], :faulty))
      }
      :missing(step) => by_signal[step.change.signal].mark_absent(step, shown, usual)
      :unreadable(_) | :cut_off => {}
    }
  }

  for step in overdue {
    by_signal[step.change.signal].mark_absent(step, shown, usual)
  }

  by_signal
}

// The mark goes where the step was due in this cycle.
fn Track.mark_absent(edit self, step: Step, shown: Cycle, usual: Normal) {
  cue = usual.timings[step].cue
  @marks.push((shown.last_time_of(cue.after) + cue.usual, :absent))
}

pub fn Track.has_mark(self, kind: Cell) -> Bool { @marks.any(((_, mark)) => mark == kind) }

// How times are spread over the columns.
pub data Scale { columns: Size, millis_per_column: Int } where columns > 0 and millis_per_column > 0

pub fn Scale.to_fit(millis: Int, columns: Size) -> Scale {
  require millis >= 0, columns > 0

  Scale { columns, millis_per_column: millis / columns + 1 }
}

// The normal cycle is drawn as far as `normal_end`, and the current one as far as `now`. A mark
// that's off the scale goes in the last column, so it can't be missed.
pub fn Track.cells(self, scale: Scale, normal_end: Int, now: Int) -> List<Cell> {
  normally_starts_on = @is_always_on or @normal_edges.first()?.level == :off
  normal_on = columns_on(normally_starts_on, @normal_edges, normal_end, scale)
  current_on = columns_on(@starts_on, @edges, now, scale)

  var cells = List.filled_by(scale.columns, column => {
    cell(current_on[column], normal_on[column], column <= now / scale.millis_per_column)
  })

  for (at, mark) in @marks {
    cells[min(at / scale.millis_per_column, scale.columns - 1)] = mark
  }

  cells
}

table cell(is_on: Bool, is_normally_on: Bool, has_passed: Bool) -> Cell {
  true  | true  | _     => :both
  true  | false | _     => :current_only
  false | true  | _     => :normal_only
  false | false | true  => :off
  false | false | false => :blank
}

// A column counts as on if the signal is on in any part of it, so a short pulse is still drawn.
fn columns_on(starts_on: Bool, edges: [Edge], end: Int, scale: Scale) -> List<Bool> {
  var columns = List.filled(scale.columns, false)
  var on_since: Int? = if starts_on { 0 } else { none }
  for edge in edges + [Edge { at: end, level: :off }] {
    if on_since is some(from) {
      last = min(max(edge.at - 1, from) / scale.millis_per_column, scale.columns - 1)
      for column in from / scale.millis_per_column..=last { columns[column] = true }
    }

    on_since = if edge.level is :on { edge.at } else { none }
  }

  columns
}
