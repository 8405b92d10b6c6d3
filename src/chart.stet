// Lays a cycle over the normal one, as a track for each signal.
import ./cycle { Cycle, Step }
import ./fault { Fault, faults_of }
import ./log { Level }
import ./monitor { Monitor }
import ./normal { Normal }

data Edge { at: Int, level: Level }

// A signal's levels through one cycle. `was_on` is whether it was known to be on before that.
type Trace { was_on: Bool = false, edges: List<Edge> = [] }

// A signal that changes was at the other level until then, even if the log hadn't said so.
fn Trace.starts_on(self) -> Bool {
  if @edges.first() is some(first) { first.level is :off } else { @was_on }
}

pub type Track {
  normal: Trace = Trace {},
  current: Trace = Trace {},
  marks: List<(Int, Cell)> = [],
}

pub table Cell | glyph: Str {
  blank        | " "
  off          | "·"
  normal_only  | "▂"
  current_only | "━"
  both         | "▅"
  absent       | "?"
  faulty       | "!"
}

// All that's drawn of one cycle. The normal cycle ends at `normal_end`, and this one has run until
// `now`.
pub data Chart {
  index: Size,
  shown: Frozen<Cycle>,
  is_latest: Bool,
  now: Int,
  normal_end: Int,
  faults: List<Fault>,
  overdue: List<Step>,
  tracks: Map<Text, Track>,
}

pub fn Chart.new(machine: Monitor, index: Size) -> Chart {
  shown = machine.cycle(index)
  is_latest = index == machine.seen.cycle_count() - 1
  tracks = unmarked_tracks(machine, index, shown)
  var made = Chart {
    index,
    shown,
    is_latest,
    now: if is_latest and machine.now is some(running) { running } else { shown.length() },
    normal_end: tracks.filter_map((_, track) => track.normal.edges.last()?.at).max() else 0,
    faults: faults_of(shown, machine.usual),
    overdue: if is_latest and machine.status() is :stalled(steps) { steps } else { [] },
    tracks,
  }

  made.add_marks(machine.usual)
  made
}

// The signals of the normal cycle come first, in the order that they first move. One that's always
// on only gets a track if this cycle changed it, or began with it off.
fn unmarked_tracks(machine: Monitor, index: Size, shown: Cycle) -> Map<Text, Track> {
  var tracks = Map<Text, Track>()
  for (at, step) in machine.usual.schedule() {
    edit track = tracks.get_or_insert(step.change.signal, Track {})
    track.normal.edges.push(Edge { at, level: step.change.level })
  }

  for step, at in shown.times {
    edit track = tracks.get_or_insert(step.change.signal, Track {})
    track.current.edges.push(Edge { at, level: step.change.level })
  }

  for signal in machine.usual.always_on {
    if tracks.has(signal) or machine.seen.began_off(index, signal) {
      tracks.get_or_insert(signal, Track {}).normal.was_on = true
    }
  }

  for signal in shown.on_at_start {
    if edit tracks.get(signal) is some(track) { track.current.was_on = true }
  }

  tracks
}

fn Chart.add_marks(edit self, usual: Normal) {
  for fault in @faults {
    match fault {
      :early(step, _) | :late(step, _) | :unexpected(step) => {
        @tracks[step.change.signal].marks.push((@shown.times[step], :faulty))
      }
      :missing(step) => @tracks[step.change.signal].mark_absent(step, @shown, usual)
      :unreadable(_) | :cut_off => {}
    }
  }

  for step in @overdue { @tracks[step.change.signal].mark_absent(step, @shown, usual) }
}

// The mark goes where the step was due in this cycle.
fn Track.mark_absent(edit self, step: Step, shown: Cycle, usual: Normal) {
  cue = usual.timings[step].cue
  @marks.push((shown.last_time_of(cue.after) + cue.usual, :absent))
}

pub fn Track.has_mark(self, kind: Cell) -> Bool { @marks.any(((_, mark)) => mark == kind) }

// How times are spread over the columns.
pub data Scale { columns: Size, millis_per_column: Int } where columns > 0 and millis_per_column > 0

pub fn Scale.to_fit(millis: Int, columns: Size) -> Scale {
  require millis >= 0, columns > 0

  Scale { columns, millis_per_column: millis / columns + 1 }
}

// The normal cycle is drawn as far as `normal_end`, and the current one as far as `now`. A mark
// that's off the scale goes in the last column, so it can't be missed.
pub fn Track.cells(self, scale: Scale, normal_end: Int, now: Int) -> List<Cell> {
  normal_on = @normal.columns_on(normal_end, scale)
  current_on = @current.columns_on(now, scale)

  var cells = List.filled_by(scale.columns, column => {
    cell(current_on[column], normal_on[column], column <= now / scale.millis_per_column)
  })

  for (at, mark) in @marks {
    cells[min(at / scale.millis_per_column, scale.columns - 1)] = mark
  }

  cells
}

table cell(is_on: Bool, is_normally_on: Bool, has_passed: Bool) -> Cell {
  true  | true  | _     => :both
  true  | false | _     => :current_only
  false | true  | _     => :normal_only
  false | false | true  => :off
  false | false | false => :blank
}

// A column counts as on if the signal is on in any part of it, so a short pulse is still drawn.
fn Trace.columns_on(self, end: Int, scale: Scale) -> List<Bool> {
  var columns = List.filled(scale.columns, false)
  var on_since: Int? = if @starts_on() { 0 } else { none }
  for edge in @edges + [Edge { at: end, level: :off }] {
    if on_since is some(from) {
      last = min(max(edge.at - 1, from) / scale.millis_per_column, scale.columns - 1)
      for column in from / scale.millis_per_column..=last { columns[column] = true }
    }

    on_since = if edge.level is :on { edge.at } else { none }
  }

  columns
}
