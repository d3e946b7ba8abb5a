// Makes the most of a save that may be old, damaged or edited.
import json { Json }
import ./grid { Yield }
import ./plot { Edge }
import ./progress { Attempt, Progress, Ribbon }

// How much of a save couldn't be read.
pub type Loss = part | whole

// What one reading of the saved text found. `is_damaged` says that part of it couldn't be read.
pub data Reading { progress: Progress = Progress {}, is_damaged: Bool = false }

// A slot holds what it has read, and this makes it write back only the progress.
pub Reading is StandIn {
  fn stand_in(self) -> Progress { copy @progress }
  fn from_stand_in(take progress: Progress) -> Reading? { Reading { progress } }
}

// Reads all that it can of a save, and returns none if that isn't even a JSON object.
pub fn Reading.of(text: Str) -> Reading? {
  var found = json.try_decode<Reading>(text) else (try salvage(text))
  for _, edit attempt in found.progress.attempts {
    if drop_misspellings(edit attempt) { found.is_damaged = true }
  }

  found
}

// Reads each entry by itself, so that a damaged one costs no other.
fn salvage(text: Str) -> Reading? {
  // Without these, a name that's repeated, or a value that's nested very deep, would fail the whole
  // text and not just its own entry.
  options = json.Options { allow_duplicates: true, keep_deeper_raw: true }
  save = json.parse_with(text, options) catch _ { return none }
  if save.root().value() is not :object(_) { return none }

  progress = Progress {
    attempts: readable_entries<Attempt>(save.at("attempts")),
    ribbons: readable_entries<Ribbon>(save.at("ribbons")),
  }

  Reading { progress, is_damaged: true }
}

fn readable_entries<T: Json + Owned>(part: json.Node) -> Map<Text, T> {
  var found = Map<Text, T>()
  entries = part.entries() catch _ { return found }
  for entry in entries {
    found[entry.name] = json.try_decode<T>(entry.value.json()) else continue
  }

  found
}

// Drops the strips from the first that names no edge, and any digit that's no yield, as `resume`
// would. Returns whether there were any.
fn drop_misspellings(edit attempt: Attempt) -> Bool {
  before = copy attempt
  if attempt.edges.find_where(name => Edge.from_name(name) is none) is some(turn) {
    attempt.edges.truncate(turn)
  }

  for edit amount in attempt.pencil {
    if Yield.of(amount) is none { amount = 0 }
  }

  attempt != before
}
