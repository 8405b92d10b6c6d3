// The signals that a log has mentioned, with their levels now and at earlier moments.
import ./log { Change, Level }

// A log may have millions of changes, so they're kept by number, and not by name. The signal at
// each position has two numbers, one for each level.
pub type ChangeId = Size

fn id_at(position: Size, level: Level) -> ChangeId { 2 * position + Int(level) }

pub type Signals {
  // A level is none if the signal hasn't been mentioned since the levels were last forgotten.
  levels: Map<Text, Level?> = Map(),
  // A signal's position is added here whenever its level becomes known. Those from `known_from` on
  // are known now.
  mentions: List<u32> = [],
  known_from: Size = 0,
}

// The levels at one moment. Each cycle keeps one, so it lists only the signals that were on. Those
// that were known at all are a range of `mentions`.
pub type Snapshot { on: List<u32>, known_from: Size, known_until: Size }

pub fn Signals.new() -> Signals { Signals {} }

pub fn Signals.names(self) -> List<Text> { @levels.keys() }

// Returns none if that isn't known.
pub fn Signals.level(self, signal: Str) -> Level? { try @levels.get(signal) }

pub fn Signals.apply(edit self, change: Change) -> ChangeId {
  position = @levels.position_or_insert(change.signal, none)
  if @levels.value_at(position) is none { @mentions.push(u32(position)) }
  @levels.value_at(position) = change.level
  id_at(position, change.level)
}

pub fn Signals.forget_levels(edit self) {
  for _, edit level in @levels { level = none }
  @known_from = @mentions.size
}

pub fn Signals.snapshot(self) -> Snapshot {
  var on = List<u32>()
  for position in 0..@levels.size {
    if @levels.value_at(position) is some(:on) { on.push(u32(position)) }
  }

  Snapshot { on, known_from: @known_from, known_until: @mentions.size }
}

pub fn Signals.that_were_on(self, then: Snapshot) -> List<Text> {
  then.on.map(position => copy @levels.key_at(position))
}

// Whether the signal was known to be off.
pub fn Signals.was_off(self, signal: Str, then: Snapshot) -> Bool {
  position = u32(@levels.position(signal) else return false)
  not then.on.has(position) and @mentions[then.known_from..then.known_until].has(position)
}

// Every change's number is below this.
pub fn Signals.id_count(self) -> Size { 2 * @levels.size }

// Returns none if the log has never mentioned the signal.
pub fn Signals.id_of(self, change: Change) -> ChangeId? {
  id_at(try @levels.position(change.signal), change.level)
}

pub fn Signals.name_of(self, id: ChangeId) -> Str { @levels.key_at(id / 2) }

pub fn Signals.change_of(self, id: ChangeId) -> Change {
  Change { signal: @name_of(id), level: Level.all[id % 2] }
}
