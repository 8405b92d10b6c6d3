// The approved cycles, and the file that keeps them. It holds whole cycles, and not what was
// learned from them, so an approval outlasts its log and can still be withdrawn.
import io
import json { Json }
import ./cycle { Cycle }
import ./log { Change }
import ./ordinary_file

pub type Reference { pub readonly start: Change, pub readonly cycles: List<Cycle> = [] }
  claim every one in @cycles { one.progress is :finished }

Reference is Json { is_saved = true }

pub type Decision = approve(Cycle) | withdraw(Cycle)

pub type Refusal = unfinished | other_start(Change)

pub Refusal is Shown {
  fn text(self) -> LogLine {
    match self {
      :unfinished => "only a finished cycle can be approved"
      :other_start(start) => "the reference's cycles start with {start}"
    }
  }
}

pub fn Reference.new(start: Change, take cycles: List<Cycle> = []) -> Reference {
  require cycles.all(one => one.progress is :finished)

  Reference { start, cycles }
}

pub fn Reference.has(self, wanted: Cycle) -> Bool { @cycles.any(one => one.is_same_as(wanted)) }

spec fn is_same_cycle(one: Cycle, other: Cycle) -> Bool {
  one.began == other.began and one.times == other.times
}

// An approval adds just that cycle, once, and a withdrawal removes just that one.
spec fn cycles_after(cycles: [Cycle], decision: Decision) -> [Cycle] {
  match decision {
    :approve(one) => if cycles.any(kept => is_same_cycle(kept, one)) {
      cycles
    } else {
      cycles + [one]
    }
    :withdraw(one) => cycles.filter(kept => not is_same_cycle(kept, one))
  }
}

fn Reference.apply(edit self, decision: Decision) {
  claim match decision {
    :approve(one) => fails == (one.progress is not :finished)
    :withdraw(_) => succeeds
  }

  claim if fails { identical(self, old self) }
  claim if succeeds {
    @start == old @start and identical(@cycles[..], cycles_after(old @cycles, decision))
  }

  match decision {
    :approve(one) => {
      if one.progress is not :finished { fail Refusal.unfinished }
      if not @has(one) { @cycles.push(one) }
    }
    :withdraw(one) => @cycles.retain(kept => not kept.is_same_as(one))
  }
}

// Returns none if there's no such file. `start` is the one that the user asked for, if any.
pub fn load(path: Path, start: Change?) -> Reference? {
  claim if succeeds {
    match result {
      some(found) => any io.read(from, _) returned saved {
        from == path and is_read_from(saved, found)
      }
      none => io.read failed io.Error { reason: :missing, .. }
    }
  }

  saved = ordinary_file.read(path) catch io.Error { reason: :missing, .. } { return none }
  decode(saved, start)
}

// Applies the decision to what the file holds now, since another monitor may share it, and returns
// what was saved. If there's no file, the decision is applied to what this monitor knows.
pub fn save_decision(path: Path, known: Reference, decision: Decision) -> Reference {
  claim if succeeds { io.update returned _ }
  claim if succeeds {
    last decided(_, known, decision) returned made and identical(made, result)
  }

  claim before io.update(to, _, _, _) { to == path }
  claim never uses files except [io.update]

  var updated = Reference.new(known.start)
  io.update(path, contents => {
    claim if succeeds {
      follows_from(contents, known, decision, updated) and result == encode(updated)
    }

    updated = decided(contents, known, decision)
    encode(updated)
  })

  updated
}

fn decided(contents: [u8]?, known: Reference, decision: Decision) -> Reference {
  claim if succeeds {
    result.start == known.start and follows_from(contents, known, decision, result)
  }

  var updated = if contents is some(saved) { decode(saved, known.start) } else { known }
  updated.apply(decision)
  updated
}

// `contents` is what the file held, if there was one. Nothing follows from one that can't be read.
spec fn follows_from(
  contents: [u8]?,
  known: Reference,
  decision: Decision,
  updated: Reference,
) -> Bool {
  saved = contents else return identical(updated.cycles[..], cycles_after(known.cycles, decision))
  any had: Reference {
    is_read_from(saved, had) and identical(updated.cycles[..], cycles_after(had.cycles, decision))
  }
}

spec fn is_read_from(saved: [u8], found: Reference) -> Bool {
  json.decode_saved<Reference>(saved) returns read and identical(read, found)
}

fn encode(saved: Reference) -> List<u8> { "{json.encode(saved)}\n".into_bytes() }

fn decode(saved: [u8], start: Change?) -> Reference {
  found = json.decode_saved<Reference>(saved)
  if start is some(wanted) and wanted != found.start { fail Refusal.other_start(found.start) }
  found
}
