// A pretend bagging machine. It feeds film while it pushes a product in, and then seals and cuts
// the bag. Its jaws wear and close ever more slowly, its knife sticks once, and in the end it jams.
import random

const first_worn_cycle = 15
const sticky_knife_cycle = 52
const jammed_cycle = 64

pub data Event { millis: Int, change: Text }

pub fn Event.line(self) -> Text { "{@millis / 1000}.{(@millis % 1000).zero_pad(3)} {@change}" }

type Recorder { rng: random.Rng, events: List<Event> = [] }

// Records a change at about this time, and returns just when.
fn Recorder.add(edit self, change: Str, at: Int, jitter: Size = 0) -> ignorable Int {
  millis = at + @rng.between(-jitter, jitter)
  @events.push(Event { millis, change })
  millis
}

// All that the machine does, in order.
pub fn events() -> List<Event> {
  var recorder = Recorder { rng: random.new(1) }, start = 0
  for number in 1..=jammed_cycle { start = recorder.run_cycle(number, start) else break }
  recorder.events.sorted_by(event => event.millis)
}

// Returns when the next cycle starts, or none if the machine has jammed.
fn Recorder.run_cycle(edit self, number: Int, start: Int) -> Int? {
  @add("cycle on", start)
  @add("cycle off", start + 100)

  @add("film_motor on", start + 10)
  @add("film_mark off", start + 130, jitter: 5)
  fed = @add("film_mark on", start + 710, jitter: 70)
  @add("film_motor off", fed + 10)

  @add("pusher_valve on", start + 10)
  @add("pusher_home off", start + 70, jitter: 5)
  pushed = @add("pusher_out on", start + 710, jitter: 70)
  @add("pusher_valve off", pushed + 10)
  @add("pusher_out off", pushed + 70, jitter: 5)
  @add("pusher_home on", pushed + 700, jitter: 15)

  closing = @add("jaws_valve on", max(fed, pushed) + 20)
  @add("jaws_open off", closing + 90, jitter: 10)
  if number == jammed_cycle { return none }
  wear = 3 * max(number - first_worn_cycle, 0)
  closed = @add("jaws_closed on", closing + 320 + wear, jitter: 8)

  @add("heater on", closed + 10)
  sealed = @add("heater off", closed + 610)
  cutting = @add("knife_valve on", sealed + 10)
  sticking = if number == sticky_knife_cycle { 1500 } else { 0 }
  cut = @add("knife_out on", cutting + 150 + sticking, jitter: 8)
  opening = @add("knife_valve off", cut + 10)
  @add("jaws_valve off", opening)
  @add("knife_out off", opening + 120, jitter: 5)
  @add("jaws_closed off", opening + 60, jitter: 5)
  opened = @add("jaws_open on", opening + 280, jitter: 10)

  dropped = @add("bag_out on", opened + 200, jitter: 20)
  @add("bag_out off", dropped + 150, jitter: 10) + 200
}

test "the machine jams while its jaws are closing" {
  changes = events().map(event => copy event.change)
  expect changes.count(change => change == "cycle on") == jammed_cycle
  expect changes.count(change => change == "jaws_valve on") == jammed_cycle
  expect changes.count(change => change == "jaws_closed on") == jammed_cycle - 1
}
