// The approved cycles, and the file that keeps them. It holds whole cycles, and not what was
// learned from them, so an approval outlasts its log and can still be withdrawn.
import io
import json { Json }
import ./cycle { Cycle }
import ./log { Change }

pub type Reference { pub readonly start: Change, pub readonly cycles: List<Cycle> = [] }
  claim every one in @cycles { one.progress is :finished }

Reference is Json { is_saved = true }

pub type Decision = approve(Cycle) | withdraw(Cycle)

pub type Refusal = unfinished | other_start(Change)

pub Refusal is Shown {
  fn text(self) -> LogLine {
    match self {
      :unfinished => "only a finished cycle can be approved"
      :other_start(start) => "the reference's cycles start with {start}"
    }
  }
}

pub fn Reference.new(start: Change) -> Reference { Reference { start } }

pub fn Reference.has(self, wanted: Cycle) -> Bool { @cycles.any(one => one.is_same_as(wanted)) }

fn Reference.apply(edit self, decision: Decision) {
  claim match decision {
    :approve(one) => fails == (one.progress is not :finished)
    :withdraw(_) => succeeds
  }

  claim if fails { identical(self, old self) }

  match decision {
    :approve(one) => {
      if one.progress is not :finished { fail Refusal.unfinished }
      if not @has(one) { @cycles.push(one) }
    }
    :withdraw(one) => @cycles.retain(kept => not kept.is_same_as(one))
  }
}

// Returns none if there's no such file. `start` is the one that the user asked for, if any.
pub fn load(path: Path, start: Change?) -> Reference? {
  saved = io.read(path) catch io.Error { reason: :missing, .. } { return none }
  decode(saved, start)
}

// Applies the decision to what the file holds now, since another monitor may share it, and returns
// what was saved.
pub fn save_decision(path: Path, start: Change, decision: Decision) -> Reference {
  var updated = Reference.new(start)
  io.update(path, contents => {
    updated = if contents is some(saved) { decode(saved, start) } else { Reference.new(start) }
    updated.apply(decision)
    "{json.encode(updated)}\n".into_bytes()
  })

  updated
}

fn decode(saved: [u8], start: Change?) -> Reference {
  found = json.decode_saved<Reference>(saved)
  if start is some(wanted) and wanted != found.start { fail Refusal.other_start(found.start) }
  found
}
