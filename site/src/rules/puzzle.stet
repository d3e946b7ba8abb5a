// A puzzle is a set of clues that has exactly one answer.
import ./clues { Answer, Clues }
import ./grid
import ./plot { Cell, Pass }
import ./solver

pub type Puzzle { pub readonly clues: Clues, pub readonly answer: Answer }
  claim @clues.accept(@answer)
  // A player never has to guess, since any answer that's accepted is this one.
  claim every other: Answer {
    if @clues.accept(other) { are_alike(@clues, @answer, other) }
  }

pub spec fn are_alike(clues: Clues, one: Answer, other: Answer) -> Bool {
  one.passes == other.passes
    and every cell in clues.field.cells() { one.yields.at(cell) == other.yields.at(cell) }
}

// The right strips and digits are taken as a win, and nothing else is.
pub proof fn wins_just_with_the_answer(puzzle: Puzzle, other: Answer) {
  claim puzzle.clues.accept(other) == are_alike(puzzle.clues, puzzle.answer, other)

  spec (clues, known) = (puzzle.clues, puzzle.answer)
  if are_alike(clues, known, other) {
    plot.strips_lie_inside(clues.field, known.passes)
    prove every pass in known.passes {
      known.yields.total(pass.strip().cells()) == other.yields.total(pass.strip().cells())
    } by {
      grid.weighs_alike(known.yields, other.yields, pass.strip().cells())
    }
  }
}

// This is the only way to make a Puzzle. It gives none if the clues leave anything in doubt.
pub fn Puzzle.of(clues: Clues, answer: Answer) -> Puzzle? {
  if not clues.accept(answer) or not weighs_every_smudge(clues, answer) { return none }
  for turn, pass in answer.passes {
    if solver.rival(clues, turn, pass) is not none { return none }
  }

  prove every other: Answer {
    if clues.accept(other) { are_alike(clues, answer, other) }
  } by {
    if clues.accept(other) { has_no_other_answer(clues, answer, other) }
  }

  Puzzle { clues, answer }
}

// Whether another order of strips would fit as well, if there were no storm.
pub fn Puzzle.needs_storm(self) -> Bool {
  claim if result {
    any other: List<Pass> {
      @clues.fit_but_for_the_storm(other) and other != @answer.passes
    }
  }

  claim if not result {
    every other: Answer {
      if @clues.without_storm().accept(other) { other.passes == @answer.passes }
    }
  }

  calm = @clues.without_storm()
  prove calm.accept(@answer)
  for turn, pass in @answer.passes {
    if solver.rival(calm, turn, pass) is some(rival) {
      proof rival_makes_an_order(calm, @answer, turn, rival)
      return true
    }
  }

  prove every other: Answer {
    if calm.accept(other) { other.passes == @answer.passes }
  } by {
    solver.forced_passes_agree(calm, @answer, other, @answer.passes.size)
  }

  false
}

// The answer's passes up to a fork, and then a rival's, fit from the first ticket to the last.
proof fn rival_makes_an_order(clues: Clues, known: Answer, fork: Int, rival: [Pass]) {
  require clues.accept(known) and 0 <= fork < known.passes.size
  require solver.is_way_on(clues, fork, known.passes[fork].standing, rival)
  claim clues.fit_but_for_the_storm(known.passes[..fork] + rival)

  spec passes = known.passes[..fork] + rival
  plot.strips_lie_inside(clues.field, known.passes)
  prove every turn, ticket in clues.loads {
    if ticket is some(load) {
      clues.printed.has_room_for(passes[turn].strip().cells(), load)
    }
  } by {
    if turn < fork {
      grid.allows_true_weight(clues.printed, known.yields, known.passes[turn].strip().cells())
    } else {
      prove solver.objection(clues, turn, rival[turn - fork]) is none
    }
  }
}

// Whether each smudge is the only one in its strip, and that strip's weight is known.
fn weighs_every_smudge(clues: Clues, answer: Answer) -> Bool {
  for turn, pass in answer.passes {
    most = if clues.loads[turn] is none { 0 } else { 1 }
    if clues.printed.gaps(pass.strip().cells()) > most { return false }
  }

  true
}

proof fn has_no_other_answer(clues: Clues, known: Answer, other: Answer) {
  require clues.accept(known) and clues.accept(other) and weighs_every_smudge(clues, known)
  require every turn, pass in known.passes { solver.is_forced(clues, turn, pass) }
  claim are_alike(clues, known, other)

  solver.forced_passes_agree(clues, known, other, known.passes.size)
  prove every cell in clues.field.cells() { known.yields.at(cell) == other.yields.at(cell) } by {
    yields_agree(clues, known, other, cell)
  }
}

proof fn yields_agree(clues: Clues, known: Answer, other: Answer, cell: Cell) {
  require clues.accept(known) and clues.accept(other) and weighs_every_smudge(clues, known)
  require known.passes == other.passes and clues.field.has(cell)
  claim known.yields.at(cell) == other.yields.at(cell)

  plot.cuts_once(clues.field, known.passes, known.passes.size, cell)
  if known.passes.find_where(pass => pass.strip().has(cell)) is some(turn) {
    spec cells = known.passes[turn].strip().cells()
    prove every neighbor in cells { clues.field.has(neighbor) } by {
      plot.cuts_once(clues.field, known.passes, turn, neighbor)
    }

    grid.weight_settles_gap(clues.printed, known.yields, other.yields, cells)
  }
}
