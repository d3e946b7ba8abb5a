// How well a field has gone, and the form in which that's saved.
import json { Json }
import ./board { Board }
import ./grid { Yield }
import ./plot { Plot }
import ./trails { Trails }

// These go from worst to best, and `Progress.record` compares them by that order.
pub type Ribbon = bronze | silver | gold
pub Ribbon is Json

// One try at a field. `ribbon` is the best that it can still win. `edges` has the names of the
// passes' edges, and `pencil` has a yield for each smudge in reading order, or 0 for a blank.
// `reached` and `hinted` are those of Trails, with each patch as its top, left, bottom and right.
pub data Attempt {
  edges: List<Text> = [],
  pencil: List<Int> = [],
  ribbon: Ribbon = :gold,
  reached: List<List<Int>> = [],
  hinted: List<List<Int>> = [],
}

pub Attempt is Json

// Both maps go by a field's key.
pub data Progress { attempts: Map<Text, Attempt> = Map(), ribbons: Map<Text, Ribbon> = Map() }
pub Progress is Json

pub fn Attempt.of(board: Board, ribbon: Ribbon, trails: Trails = Trails {}) -> Attempt {
  claim result.ribbon == ribbon and result.has_strips_of(board) and result.has_digits_of(board)
  claim result.trails() == trails

  var attempt = Attempt {
    ribbon,
    reached: trails.reached.map(sides_of),
    hinted: trails.hinted.map(sides_of),
  }

  for pass in board.passes { attempt.edges.push("{pass.edge.name}") }
  for cell in board.clues.smudges() { attempt.pencil.push(board.yields.at(cell) else 0) }

  attempt
}

pub fn Attempt.trails(self) -> Trails {
  Trails { reached: @reached.filter_map(patch_of), hinted: @hinted.filter_map(patch_of) }
}

fn sides_of(patch: Plot) -> List<Int> { [patch.top, patch.left, patch.bottom, patch.right] }

fn patch_of(sides: List<Int>) -> Plot? {
  [top, left, bottom, right] = sides else return none
  Plot { top, left, bottom, right }
}

pub spec fn Attempt.has_strips_of(self, board: Board) -> Bool {
  @edges.size == board.passes.size
    and every turn, pass in board.passes { @edges[turn] == pass.edge.name }
}

pub spec fn Attempt.has_digits_of(self, board: Board) -> Bool {
  every index, cell in board.clues.smudges() { @digit(index) == board.yields.at(cell) }
}

// The yield that's saved for the smudge at this place in reading order.
pub spec fn Attempt.digit(self, index: Int) -> Yield? { Yield.of(try @pencil.get(index)) }

// Whether what's saved for a field is something other than the try that a tab last saw there.
pub fn Progress.has_moved_on(self, key: Str, seen: Attempt) -> Bool {
  @attempts.get(key) is some(saved) and saved != seen
}

// Saves a try in place of the one that was `seen`, and returns false if another tab got there
// first. A field keeps the best ribbon that it has ever won.
pub fn Progress.record(
  edit self,
  key: Str,
  seen: Attempt,
  attempt: Attempt,
  is_solved: Bool,
) -> Bool {
  spec replaced = old @attempts.get(key)
  spec held = old @ribbons.get(key)

  // Work is never replaced by someone who hasn't seen it, and nobody else is turned away.
  claim result == (replaced is none or replaced == seen)
  claim if result { @attempts.get(key) == attempt } else { identical(self, old self) }
  claim @ribbons.get(key)
    == if result and is_solved { some(better(held else :bronze, attempt.ribbon)) } else { held }

  // No other field loses its work or its ribbon.
  claim every other: Text {
    other == key
      or (@attempts.get(other) == old @attempts.get(other)
        and @ribbons.get(other) == old @ribbons.get(other))
  }

  if @has_moved_on(key, seen) { return false }

  @attempts[key] = attempt
  best = @ribbons.get(key) else Ribbon.bronze
  if is_solved and Int(attempt.ribbon) >= Int(best) { @ribbons[key] = attempt.ribbon }

  true
}

spec fn better(one: Ribbon, other: Ribbon) -> Ribbon {
  if one == :gold or other == :bronze { one } else { other }
}
