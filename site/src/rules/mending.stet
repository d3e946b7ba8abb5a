// Makes the most of a save that may be old, damaged or edited. `Reading.of` drops what can't be
// read, which the player is told of. As a field opens, `resume` and `resume_trails` drop whatever
// its puzzle rules out, and nothing is said of that.
import json { Json }
import ./board { Board }
import ./clues { Clues }
import ./grid { Yield }
import ./plot { Edge, Pass, Plot }
import ./progress { Attempt, Progress, Ribbon }
import ./puzzle { Puzzle }
import ./trails { Trails }

// How much of a save couldn't be read.
pub type Loss = part | whole

// What one reading of the saved text found. `is_damaged` says that part of it couldn't be read.
pub data Reading { progress: Progress = Progress {}, is_damaged: Bool = false }

// The page's slot holds a Reading, but what's saved is only its progress.
pub Reading is StandIn {
  fn stand_in(self) -> Progress { copy @progress }
  fn from_stand_in(take progress: Progress) -> Reading? { Reading { progress } }
}

// This gives the same text as the stand-in, but doesn't copy the whole save at every move.
pub fn Reading.to_text(self) -> Text { json.encode(@progress) }

// Reads all that it can of a save, and returns none if that isn't even a JSON object.
pub fn Reading.of(text: Str) -> Reading? {
  var found = json.try_decode<Reading>(text) else (try salvage(text))
  for _, edit attempt in found.progress.attempts {
    if not is_misspelled(attempt) { continue }
    attempt.edges.truncate(edges_of(attempt).size)
    attempt.pencil = digits_of(attempt).map(digit => Int(digit else 0))
    found.is_damaged = true
  }

  found
}

// Reads each entry by itself, so that a damaged one costs no other.
fn salvage(text: Str) -> Reading? {
  // Without these, a name that's repeated, or a value that's nested very deep, would fail the whole
  // text and not just its own entry.
  options = json.Options { allow_duplicates: true, keep_deeper_raw: true }
  save = json.parse_with(text, options) catch _ { return none }
  if save.root().value() is not :object(_) { return none }

  progress = Progress {
    attempts: readable_entries<Attempt>(save.at("attempts")),
    ribbons: readable_entries<Ribbon>(save.at("ribbons")),
  }

  Reading { progress, is_damaged: true }
}

fn readable_entries<T: Json + Owned>(part: json.Node) -> Map<Text, T> {
  var found = Map<Text, T>()
  entries = part.entries() catch _ { return found }
  for entry in entries {
    found[entry.name] = json.try_decode<T>(entry.value.json()) else continue
  }

  found
}

fn is_misspelled(attempt: Attempt) -> Bool {
  attempt.edges.any(name => Edge.from_name(name) is none)
    or attempt.pencil.any(amount => amount != 0 and Yield.of(amount) is none)
}

// The edges of a try's strips, up to the first name that's no edge.
fn edges_of(attempt: Attempt) -> List<Edge> {
  var edges = List<Edge>()
  for name in attempt.edges { edges.push(Edge.from_name(name) else break) }

  edges
}

// The digit on each smudge, which is blank if the number that's saved is no yield.
fn digits_of(attempt: Attempt) -> List<Yield?> { attempt.pencil.map(amount => Yield.of(amount)) }

// Plays a saved try through the rules, as far as they allow.
pub fn resume(attempt: Attempt, clues: Clues) -> Board {
  claim identical(result.clues, clues)

  // The strips of any board that could have been saved like this all come back.
  claim every saved: Board {
    if identical(saved.clues, clues) and attempt.has_strips_of(saved) {
      result.passes == saved.passes
    }
  }

  claim every index, cell in clues.smudges() { result.yields.at(cell) == attempt.digit(index) }

  var resumed = Board(clues)
  for turn, edge in edges_of(attempt) {
    invariant identical(resumed.clues, clues) and identical(resumed.yields, clues.printed)
    invariant every saved: Board {
      if identical(saved.clues, clues) and attempt.has_strips_of(saved) {
        resumed.passes == saved.passes[..turn]
      }
    }

    if resumed.is_cleared() { break }
    if resumed.cut(edge) is not none { break }
  }

  spec cut = resumed.passes
  (smudges, digits) = (clues.smudges(), digits_of(attempt))
  for index, cell in smudges {
    invariant identical(resumed.clues, clues) and resumed.passes == cut
    invariant every at, smudge in smudges {
      resumed.yields.at(smudge) == if at < index { attempt.digit(at) } else { none }
    }

    if digits.get(index) is some(digit) { resumed.pencil(cell, digit) }
  }

  resumed
}

// The trails of a saved try, whose strips have come back as `passes`.
pub fn resume_trails(attempt: Attempt, passes: [Pass], puzzle: Puzzle) -> Trails {
  // No strip leaves the whole field, but the way to the answer begins there. If a save could rule
  // it out, the page would blame an earlier strip before any was cut.
  route = [puzzle.clues.field] + puzzle.answer.passes.map(pass => pass.rest())

  var trails = attempt.trails()
  mend(edit trails, passes.map(pass => pass.rest()), route)
  trails
}

// Makes saved trails agree with the patches along the saved strips, and on the route to the answer.
// An older save lists none, and an edited one could rule out a patch that no hint would.
fn mend(edit trails: Trails, present: [Plot], route: [Plot]) {
  claim every patch: Plot {
    trails.reached.has(patch) == (old trails.reached.has(patch) or present.has(patch))
  }

  claim trails.hinted
    == (old trails.hinted).filter(patch => not present.has(patch) and not route.has(patch))

  // What a game saved comes back as it was.
  spec is_whole = every patch in present { (old trails.reached).has(patch) }
  claim if is_whole { trails.reached == old trails.reached }

  for left in present { trails.reach(left) }

  trails.hinted.retain(patch => not present.has(patch) and not route.has(patch))
}
