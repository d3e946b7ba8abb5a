// What one try at a field has shown of its false trails. A patch is a plot that's left standing,
// whatever order of strips left it.
import ./board { Board }
import ./clues { Answer, Clues }
import ./plot { Edge, Pass, Plot }
import ./solver

// `reached` has the patches that strips have left, and `hinted` those that a hint has ruled out.
// The dead ends are worked out from these, so the order in which they came doesn't matter.
pub data Trails { reached: List<Plot> = [], hinted: List<Plot> = [] }

pub data DeadEnds { patches: Set<Plot> = Set() }

pub fn Trails.reach(edit self, patch: Plot) {
  if not @reached.has(patch) { @reached.push(patch) }
}

// How many passes it takes to leave this patch, since each takes off one row or one column. A bare
// field is no patch, and nor is a plot from an edited save that lies outside the field.
fn passes_to(field: Plot, patch: Plot) -> Int? {
  if not (field.top <= patch.top < patch.bottom <= field.bottom) { return none }
  if not (field.left <= patch.left < patch.right <= field.right) { return none }

  field.height() - patch.height() + field.width() - patch.width()
}

// So whatever the route, a patch is judged by the ticket that comes next.
pub proof fn counts_passes(field: Plot, passes: [Pass], count: Int) {
  require field.is_shaved_by(passes) and 0 <= count <= passes.size

  spec patch = field.after(passes, count)
  claim field.top <= patch.top and patch.bottom <= field.bottom
  claim field.left <= patch.left and patch.right <= field.right
  claim (field.bottom - field.top + field.right - field.left)
      - (patch.bottom - patch.top + patch.right - patch.left)
    == count

  if count > 0 { counts_passes(field, passes, count - 1) }
}

// The first strip that differs from a route's leaves a patch that's nowhere on that route.
pub proof fn leaves_the_route(field: Plot, route: [Pass], taken: [Pass], turn: Int) {
  require field.is_shaved_by(route) and field.is_shaved_by(taken)
  require 0 <= turn < taken.size and turn < route.size
  require taken[..turn].is_prefix_of(route) and taken[turn] != route[turn]
  claim every at, pass in route { pass.rest() != taken[turn].rest() } by {
    counts_passes(field, route, at + 1)
    counts_passes(field, taken, turn + 1)
  }
}

// Whether each edge of a patch is either refused at this turn or leaves one of these dead ends.
pub spec fn has_no_way_on(clues: Clues, turn: Int, patch: Plot, dead: Set<Plot>) -> Bool {
  0 <= turn < clues.loads.size and every edge: Edge {
    pass = Pass { standing: patch, edge }
    not pass.is_proper() or solver.objection(clues, turn, pass) is not none or dead.has(pass.rest())
  }
}

// The rule for a dead end, given the others. Only patches left by `from` passes or more are judged.
spec fn Trails.rules_out(self, clues: Clues, patch: Plot, dead: Set<Plot>, from: Int) -> Bool {
  @hinted.has(patch)
    or (@reached.has(patch)
      and passes_to(clues.field, patch) is some(turn)
      and turn >= from
      and has_no_way_on(clues, turn, patch, dead))
}

pub fn Trails.dead_ends(self, clues: Clues) -> DeadEnds {
  claim every patch: Plot {
    result.patches.has(patch) == @rules_out(clues, patch, result.patches, 0)
  }

  var patches = Set.of(@hinted)

  // An edge leaves a smaller patch, so the smallest are settled first.
  for turn in reverse 0..clues.loads.size {
    invariant every plot: Plot { patches.has(plot) == @rules_out(clues, plot, patches, turn) }

    spec settled = patches
    for done, patch in @reached {
      invariant every plot: Plot {
        patches.has(plot)
          == (settled.has(plot)
            or (@reached[..done].has(plot)
              and passes_to(clues.field, plot) == turn
              and has_no_way_on(clues, turn, plot, settled)))
      }

      if passes_to(clues.field, patch) != turn { continue }
      if solver.options(clues, turn, patch).all(pass => patches.has(pass.rest())) {
        patches.add(patch)
      }
    }
  }

  DeadEnds { patches }
}

// No patch on the way to an answer is a dead end, unless a hint has ruled one of them out.
pub proof fn spares_an_answer(trails: Trails, clues: Clues, answer: Answer, turn: Int) {
  require clues.accept(answer) and 0 <= turn < answer.passes.size
  require every pass in answer.passes { not trails.hinted.has(pass.rest()) }
  claim not trails.dead_ends(clues).patches.has(answer.passes[turn].rest())

  counts_passes(clues.field, answer.passes, turn + 1)
  if turn + 1 < answer.passes.size {
    spares_an_answer(trails, clues, answer, turn + 1)
    solver.allows_true_pass(clues, answer, turn + 1)
  }
}

// Whether this edge would be allowed, but leaves a dead end.
pub fn DeadEnds.crosses(self, board: Board, edge: Edge) -> Bool {
  pass = board.standing().pass_along(edge)
  solver.options(board.clues, board.passes.size, board.standing()).has(pass)
    and @patches.has(pass.rest())
}

// Whether this ticket's strip left a dead end.
pub fn DeadEnds.marks(self, board: Board, turn: Int) -> Bool {
  board.passes.get(turn) is some(pass) and @patches.has(pass.rest())
}

// How many strips come before the first that's marked.
pub fn DeadEnds.fork(self, board: Board) -> Int? {
  board.passes.find_where(pass => @patches.has(pass.rest()))
}

// The latest ticket, counting from 1, at which a trail from this patch gets stuck. It's only asked
// about dead ends, from which none gets through.
pub fn fails_by(clues: Clues, turn: Int, patch: Plot) -> Int {
  require turn >= 0
  claim result > turn
  claim every ticket: Int { gets_to(clues, turn, patch, ticket) == (ticket <= result) }

  var latest = turn + 1
  options = solver.options(clues, turn, patch)
  for done, pass in options {
    invariant latest > turn and every ticket: Int {
      (ticket <= latest)
        == (ticket <= turn + 1
          or any tried in options[..done] { gets_to(clues, turn + 1, tried.rest(), ticket) })
    }

    latest = max(latest, fails_by(clues, turn + 1, pass.rest()))
  }

  latest
}

// Whether some trail from this patch has no strip refused before this ticket.
spec fn gets_to(clues: Clues, turn: Int, patch: Plot, ticket: Int) -> Bool {
  ticket <= turn + 1
    or (0 <= turn < clues.loads.size and any edge: Edge {
      pass = Pass { standing: patch, edge }
      pass.is_proper()
        and solver.objection(clues, turn, pass) is none
        and gets_to(clues, turn + 1, pass.rest(), ticket)
    })
}
