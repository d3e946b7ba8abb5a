// The setter invents a harvest, smudges some yields, and shows as few weights as it can.
import random { Rng }
import ./clues { Answer, Clues }
import ./grid { Grid, greatest_yield, least_yield }
import ./plot { Edge, Pass, Plot }
import ./puzzle { Puzzle }
import ./solver
import ./storm { Pace, Storm }

// Each strip is sown up to `sowings` times, in search of a tie with another edge. Of `drafts`
// puzzles, the setter keeps the one with the most false trails. With `must_need_storm`, a draft
// that could be solved without the storm doesn't count.
pub data Recipe {
  rows: Int,
  columns: Int,
  pace: Pace,
  smudges: Size,
  sowings: Int,
  drafts: Int,
  must_need_storm: Bool = false,
}

fn Recipe.field(self) -> Plot { Plot { top: 0, left: 0, bottom: @rows, right: @columns } }

// The same recipe and seed always give the same puzzle.
pub fn set_puzzle(recipe: Recipe, seed: Int) -> Puzzle {
  // The timeline's claims are about a field that starts at column 0.
  claim result.clues.field == Plot { top: 0, left: 0, bottom: recipe.rows, right: recipe.columns }
  claim if recipe.must_need_storm { result.needs_storm() }

  var rng = random.new(seed)
  var drafts = List<Puzzle>()
  while drafts.size < recipe.drafts {
    invariant every kept in drafts { kept.clues.field == recipe.field() }
    invariant if recipe.must_need_storm {
      every kept in drafts { kept.needs_storm() }
    }

    made = draft(recipe, edit rng) else continue
    if not recipe.must_need_storm or made.needs_storm() { drafts.push(made) }
  }

  drafts.max_by(made => count_trails(made.clues, 0, made.clues.field)) else panic("no drafts")
}

// Gives none if even a full list of weights would leave two answers.
fn draft(recipe: Recipe, edit rng: Rng) -> Puzzle? {
  claim if result is some(made) { made.clues.field == recipe.field() }

  field = recipe.field()
  storm = Storm { pace: recipe.pace }
  passes = drive(field, storm, edit rng)
  answer = Answer { passes, yields: sow(passes, recipe.sowings, edit rng) }
  var clues = Clues { field, printed: answer.yields, loads: List.filled(passes.size, none), storm }
  smudge(edit clues, answer, recipe.smudges, edit rng)
  if not separate_edges(edit clues, answer) { return none }

  hide_spare_weights(try Puzzle.of(clues, answer))
}

// A random harvest that stays ahead of the storm.
fn drive(field: Plot, storm: Storm, edit rng: Rng) -> List<Pass> {
  var passes = List<Pass>(), standing = field
  while not standing.is_empty() {
    dry = Edge.all
      .map(edge => standing.pass_along(edge))
      .filter(pass => not storm.catches(pass.rest(), passes.size + 1))
    chosen = dry[rng.weighted(dry.map(appeal)) else panic("the west edge is always in time")]
    passes.push(chosen)
    standing = chosen.rest()
  }

  passes
}

// Short strips keep the crop squarish, so that all four edges stay in play. Single cells are dull.
fn appeal(pass: Pass) -> F64 {
  length = pass.strip().cells().size
  if length == 1 { 0.02 } else { 1.0 / F64(length * length) }
}

// A strip is gone before any later pass, so sowing from the last to the first spoils no tie.
fn sow(passes: [Pass], sowings: Int, edit rng: Rng) -> Grid {
  var sown = Grid {}
  for pass in reverse passes {
    for _ in 0..sowings {
      for cell in pass.strip().cells() {
        sown.yields[cell] = rng.between(least_yield, greatest_yield)
      }

      if is_tied(sown, pass) { break }
    }
  }

  sown
}

fn is_tied(sown: Grid, pass: Pass) -> Bool {
  Edge.all
    .map(edge => pass.standing.pass_along(edge))
    .any(other => other != pass and load_of(sown, other) == load_of(sown, pass))
}

fn load_of(yields: Grid, pass: Pass) -> Int { yields.total(pass.strip().cells()) }

// Smudges one cell in each of some strips, and shows those strips' weights so it can be restored.
fn smudge(edit clues: Clues, answer: Answer, count: Size, edit rng: Rng) {
  turns = List.filled_by(answer.passes.size, turn => turn)
  for turn in rng.sample(turns, min(count, turns.size)) {
    pass = answer.passes[turn]
    cell = rng.choice(pass.strip().cells()) else panic("a strip has a cell")
    _ = clues.printed.yields.swap_remove(cell)
    clues.loads[turn] = load_of(answer.yields, pass)
  }
}

// Reveals a weight wherever two edges could explain a pass and later clues can't separate them.
// It works from the last pass back, so that each fork is judged with its later clues in place.
// Returns false if there's a fork that no weight would settle.
fn separate_edges(edit clues: Clues, answer: Answer) -> Bool {
  for fork, pass in reverse answer.passes {
    while solver.rival(clues, fork, pass) is some(rival) {
      turn = first_telling_turn(clues, answer, fork, rival) else return false
      clues.loads[turn] = load_of(answer.yields, answer.passes[turn])
    }
  }

  true
}

// The first pass whose true weight rules out a rival that branches off at `fork`.
fn first_telling_turn(clues: Clues, answer: Answer, fork: Int, rival: [Pass]) -> Int? {
  for step, pass in rival {
    load = load_of(answer.yields, answer.passes[fork + step])
    if not clues.printed.could_weigh(pass.strip().cells(), load) { return fork + step }
  }

  none
}

// A weight that was revealed for one fork may be made needless by those revealed for others.
fn hide_spare_weights(take puzzle: Puzzle) -> Puzzle {
  claim result.clues.field == old puzzle.clues.field

  var leanest = puzzle
  for turn in 0..leanest.clues.loads.size {
    if leanest.clues.loads[turn] is none { continue }
    var fewer = copy leanest.clues
    fewer.loads[turn] = none
    if Puzzle.of(fewer, leanest.answer) is some(leaner) { leanest = leaner }
  }

  leanest
}

// How many passes a player could draw from here, by trying everything that isn't refused.
fn count_trails(clues: Clues, turn: Int, standing: Plot) -> Int {
  solver.options(clues, turn, standing).sum(pass => 1 + count_trails(clues, turn + 1, pass.rest()))
}
