// Measures how long a movement took in one cycle, with or without its waits.
import ./cycle { Step }
import ./log { Millis }
import ./order { Order }
import ./timing { Lag }

// A cycle's time for each row of the learned order, and the latest time in the rows up to each.
pub type Times { by_row: List<Millis?>, latest: List<Millis> }

pub fn Times.new(take by_row: List<Millis?>) -> Times {
  var so_far: Millis = 0
  latest = by_row.map(time => {
    if time is some(at) { so_far = max(so_far, at) }
    so_far
  })

  Times { by_row, latest }
}

fn Times.of(self, row: Size) -> Int { @by_row[row] else panic("the cycle has the movement") }

// The rows of a step and of its cue, and its shortest lag from that cue in an approved cycle.
pub type Movement { row: Size, cue: List<Size>, shortest: Int }

// `closest` is the shortest time from it to the movement in an approved cycle.
pub data Predecessor { row: Size, closest: Int, is_in_other_station: Bool }

pub fn Movement.new(known: Order, step: Step, cue: Lag) -> Movement {
  Movement {
    row: row_of(known, step),
    cue: cue.after.map(earlier => row_of(known, earlier)),
    shortest: cue.shortest,
  }
}

fn row_of(known: Order, step: Step) -> Size {
  known.times.position(step) else panic("the step is learned")
}

// All of them, since a worn one can overtake those that used to come after it. They're in the
// order of their rows.
pub fn Movement.predecessors(self, known: Order) -> List<Predecessor> {
  var found = List<Predecessor>()
  own = known.times.value_at(@row)
  for row in 0..known.times.size {
    if not known.precedes_at(row, @row) { continue }
    var closest = Int.max_value()
    for at, time in known.times.value_at(row) { closest = min(closest, own[at] - time) }
    found.push(Predecessor { row, closest, is_in_other_station: known.are_apart_at(row, @row) })
  }

  found
}

// Counts from the cue.
pub fn Movement.lag(self, times: Times) -> Int { times.of(@row) - @cue_time(times) }

fn Movement.cue_time(self, times: Times) -> Int { @cue.map(row => times.of(row)).max() else 0 }

// Returns none if the movement went ahead without that predecessor.
pub fn Movement.lag_from(self, earlier: Predecessor, times: Times) -> Int? {
  lag = times.of(@row) - try times.by_row[earlier.row]
  if lag >= 0 { lag } else { none }
}

// The lag without any wait for a predecessor that came after the cue. One that does so in approved
// cycles too may be a bystander, so only its further delay counts as a wait.
pub fn Movement.own_lag(self, predecessors: [Predecessor], times: Times) -> Int {
  began = @cue_time(times)
  var own = times.of(@row) - began
  for earlier in reverse predecessors {
    // Of thousands, only a few are likely to have come after the cue.
    if times.latest[earlier.row] <= began { break }
    if not earlier.is_in_other_station and @lag_from(earlier, times) is some(lag) {
      own = min(own, lag + max(@shortest - earlier.closest, 0))
    }
  }

  own
}
