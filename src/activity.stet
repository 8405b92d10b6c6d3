// What each station is doing in the running cycle.
import ./cycle { Step }
import ./monitor { Monitor }
import ./order { always_happens, station_of }
import ./stations { Station }

// A station's activity is the first of these that fits.
pub type Activity = overdue(List<Step>) | awaiting(List<Step>) | done | waiting

spec fn is_in(machine: Monitor, station: Station?, step: Step) -> Bool {
  station_of(machine.usual.order.stations, step) == station
}

spec fn lacks(machine: Monitor, step: Step) -> Bool {
  machine.latest is some(current)
    and always_happens(machine.usual.order.approved, step)
    and not current.times.has(step)
}

spec fn is_doing(machine: Monitor, station: Station?, doing: Activity) -> Bool {
  match doing {
    :overdue(steps) => not steps.is_empty() and every step: Step {
      steps.has(step) == (is_in(machine, station, step) and machine.is_overdue(step))
    }
    :awaiting(steps) => not steps.is_empty() and every step: Step {
      steps.has(step) == (is_in(machine, station, step) and machine.comes_next(step))
        and not (is_in(machine, station, step) and machine.is_overdue(step))
    }
    :done => every step: Step { not (is_in(machine, station, step) and lacks(machine, step)) }
    :waiting => (any step: Step { is_in(machine, station, step) and lacks(machine, step) })
      and every step: Step {
        not (is_in(machine, station, step) and machine.comes_next(step))
      }
  }
}

// Returns none while no cycle is being judged.
pub fn of_stations(machine: Monitor, stations: [Station?]) -> List<Activity>? {
  claim (result is not none) == machine.is_judging()
  claim if result is some(found) {
    found.size == stations.size
      and every at in 0..found.size { is_doing(machine, stations[at], found[at]) }
  }

  overdue = match machine.status() {
    :log_lost(_) | :between_cycles | :nothing_approved => return none
    :running(_) => List<Step>()
    :stalled(steps) => steps
  }

  current = machine.latest else panic("a cycle is being judged")
  known = machine.usual.order
  (awaited, missing) = (known.awaited(current), known.missing(current))
  stations.map(station => of_station(machine, station, overdue, awaited, missing))
}

fn of_station(
  machine: Monitor,
  station: Station?,
  overdue: [Step],
  awaited: [Step],
  missing: [Step],
) -> Activity {
  proved require every step: Step {
    overdue.has(step) == machine.is_overdue(step)
      and awaited.has(step) == machine.comes_next(step)
      and missing.has(step) == lacks(machine, step)
  }

  claim is_doing(machine, station, result)

  known = machine.usual.order
  own_overdue = known.steps_in(station, overdue)
  if not own_overdue.is_empty() { return :overdue(own_overdue) }
  own_awaited = known.steps_in(station, awaited)
  if not own_awaited.is_empty() { return :awaiting(own_awaited) }
  if known.steps_in(station, missing).is_empty() { :done } else { :waiting }
}
