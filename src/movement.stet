// Measures how long a movement took in one cycle, with or without its waits. Steps are known here
// by their positions in the learned order's `times`.
import ./cycle { Step }
import ./log { Millis }
import ./order { Order }
import ./timing { Lag }

// One cycle's time for each learned step, and the latest time among the steps up to each.
pub type Sample { times: List<Millis?>, latest: List<Millis> }

pub fn Sample.new(take times: List<Millis?>) -> Sample {
  var so_far: Millis = 0
  latest = times.map(time => {
    if time is some(at) { so_far = max(so_far, at) }
    so_far
  })

  Sample { times, latest }
}

fn Sample.time_of(self, position: Size) -> Int {
  @times[position] else panic("the cycle has the movement")
}

// A step, its cue, and its shortest lag from that cue in an approved cycle.
pub type Movement { position: Size, cue: List<Size>, shortest: Int }

// `closest` is the shortest time from it to the movement in an approved cycle.
pub data Predecessor { position: Size, closest: Int, is_in_other_station: Bool }

pub fn Movement.new(known: Order, step: Step, cue: Lag) -> Movement {
  Movement {
    position: position_of(known, step),
    cue: cue.after.map(earlier => position_of(known, earlier)),
    shortest: cue.shortest,
  }
}

fn position_of(known: Order, step: Step) -> Size {
  known.times.position(step) else panic("the step is learned")
}

// All of them, since a worn one can overtake those that used to come after it. They're in the
// order of their positions.
pub fn Movement.predecessors(self, known: Order) -> List<Predecessor> {
  var found = List<Predecessor>()
  own = known.times.value_at(@position)
  for position in 0..known.times.size {
    if not known.precedes_at(position, @position) { continue }
    var closest = Int.max_value()
    for at, time in known.times.value_at(position) { closest = min(closest, own[at] - time) }
    is_in_other_station = known.are_apart_at(position, @position)
    found.push(Predecessor { position, closest, is_in_other_station })
  }

  found
}

// Counts from the cue.
pub fn Movement.lag(self, sample: Sample) -> Int { sample.time_of(@position) - @cue_time(sample) }

fn Movement.cue_time(self, sample: Sample) -> Int {
  @cue.map(position => sample.time_of(position)).max() else 0
}

// Returns none if the movement went ahead without that predecessor.
pub fn Movement.lag_from(self, earlier: Predecessor, sample: Sample) -> Int? {
  lag = sample.time_of(@position) - try sample.times[earlier.position]
  if lag >= 0 { lag } else { none }
}

// The lag without any wait for a predecessor. One that came after the cue kept the movement waiting
// for as long as it overran its allowance, and the longest such wait is taken off.
pub fn Movement.own_lag(self, predecessors: [Predecessor], sample: Sample) -> Int {
  (began, ended) = (@cue_time(sample), sample.time_of(@position))
  var wait = 0
  for earlier in reverse predecessors {
    // Of thousands, only a few are likely to have come after the cue.
    if sample.latest[earlier.position] <= began { break }
    if earlier.is_in_other_station { continue }
    if sample.times[earlier.position] is some(came) and came <= ended {
      wait = max(wait, came - began - @allowance(earlier))
    }
  }

  ended - began - wait
}

// How long after the cue a predecessor can come without holding the movement up. One that does so
// in the approved cycles too may be a bystander, so only its further delay counts as a wait.
//
// Say that a ram has taken at least 500 ms from its valve, and a lamp has come as little as 100 ms
// before the ram. The lamp can then come 400 ms after the valve, and leave the ram its quickest
// time. If it comes after 550 ms and the ram after 650, the ram waited 150 ms, and took its usual
// 500. If it comes after 400 ms and the ram after 650, all 650 are the ram's own.
fn Movement.allowance(self, earlier: Predecessor) -> Int { max(@shortest - earlier.closest, 0) }
