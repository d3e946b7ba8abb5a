// What one try at a field has shown of its false trails. A patch is a plot that's left standing,
// whatever order of strips left it.
import ./board { Board }
import ./clues { Clues }
import ./plot { Edge, Plot }
import ./solver

// `reached` has the patches that strips have left, and `hinted` those that a hint has ruled out.
// The dead ends are worked out from these, so the order in which they came doesn't matter.
pub data Trails { reached: List<Plot> = [], hinted: List<Plot> = [] }

pub data DeadEnds { patches: Set<Plot> = Set() }

pub fn Trails.reach(edit self, patch: Plot) {
  if not @reached.has(patch) { @reached.push(patch) }
}

// How many passes it takes to leave this patch, since each takes off one row or one column. A bare
// field is no patch, and nor is a plot from an edited save that lies outside the field.
fn passes_to(field: Plot, patch: Plot) -> Int? {
  if not (field.top <= patch.top < patch.bottom <= field.bottom) { return none }
  if not (field.left <= patch.left < patch.right <= field.right) { return none }

  field.height() - patch.height() + field.width() - patch.width()
}

pub fn Trails.dead_ends(self, clues: Clues) -> DeadEnds {
  var patches = Set.of(@hinted)

  // An edge leaves a smaller patch, so the smallest are settled first.
  for turn in reverse 0..clues.loads.size {
    for patch in @reached {
      if passes_to(clues.field, patch) != turn { continue }
      if solver.options(clues, turn, patch).all(pass => patches.has(pass.rest())) {
        patches.add(patch)
      }
    }
  }

  DeadEnds { patches }
}

// Whether this edge would be allowed, but leaves a dead end.
pub fn DeadEnds.crosses(self, board: Board, edge: Edge) -> Bool {
  pass = board.standing().pass_along(edge)
  solver.options(board.clues, board.passes.size, board.standing()).has(pass)
    and @patches.has(pass.rest())
}

// Whether this ticket's strip left a dead end.
pub fn DeadEnds.marks(self, board: Board, turn: Int) -> Bool {
  board.passes.get(turn) is some(pass) and @patches.has(pass.rest())
}

// How many strips come before the first that's marked.
pub fn DeadEnds.fork(self, board: Board) -> Int? {
  board.passes.find_where(pass => @patches.has(pass.rest()))
}

// The latest ticket, counting from 1, at which a trail from this patch gets stuck. It's only asked
// about dead ends, from which none gets through.
pub fn fails_by(clues: Clues, turn: Int, patch: Plot) -> Int {
  require turn >= 0

  var latest = turn + 1
  for pass in solver.options(clues, turn, patch) {
    latest = max(latest, fails_by(clues, turn + 1, pass.rest()))
  }

  latest
}
