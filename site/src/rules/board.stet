// A player's work on a field. Whatever they press or drag, it can't break the claims below.
import ./clues { Answer, Clues }
import ./grid { Grid, Yield }
import ./plot { Cell, Edge, Pass, Plot }
import ./solver { Objection }

// `yields` has the printed yields and the ones that the player has penciled in.
pub type Board {
  pub readonly clues: Clues,
  pub readonly passes: List<Pass>,
  pub readonly yields: Grid,
}
  // Each strip was a whole edge of what stood, so by `plot.cuts_once` no cell is cut twice.
  claim @clues.field.is_shaved_by(@passes)
  claim @passes.size <= @clues.loads.size
  // It never rains on standing crop.
  claim every turn, pass in @passes { not @clues.storm.catches(pass.rest(), turn + 1) }
  // No strip is one that would have been refused.
  claim every turn, pass in @passes { solver.objection(@clues, turn, pass) is none }
  // Only a smudge can be written on.
  claim every cell, printed in @clues.printed.yields { @yields.at(cell) == printed }

pub fn Board.new(clues: Clues) -> Board { Board { clues, passes: [], yields: clues.printed } }

pub fn Board.standing(self) -> Plot { @clues.field.after(@passes, @passes.size) }

pub fn Board.is_cleared(self) -> Bool {
  @standing().is_empty() or @passes.size == @clues.loads.size
}

pub fn Board.is_solved(self) -> Bool { @clues.accept(Answer { passes: @passes, yields: @yields }) }

// Whether there's crop left, but no edge that the next ticket allows.
pub fn Board.is_stuck(self) -> Bool {
  not @is_cleared() and solver.options(@clues, @passes.size, @standing()).is_empty()
}

// Cuts the strip along an edge, or else says why that can't be the next pass.
pub fn Board.cut(edit self, edge: Edge) -> Objection? {
  require not @is_cleared()
  spec wanted = old @standing().pass_along(edge)

  // By `solver.allows_true_pass`, the right strip is never refused.
  claim (result is none)
    == old solver.options(@clues, @passes.size, @standing()).has(@standing().pass_along(edge))
  claim if result is none { @passes == old @passes + [wanted] } else { @passes == old @passes }
  claim identical(@clues, old @clues) and identical(@yields, old @yields)

  pass = @standing().pass_along(edge)
  objection = solver.objection(@clues, @passes.size, pass)
  if objection is none { @passes.push(pass) }

  objection
}

// Whether this is a smudge in one of the strips after the first `count`.
pub spec fn Board.has_later_smudge(self, count: Int, cell: Cell) -> Bool {
  @clues.is_smudge(cell) and any pass in @passes[count..] { pass.strip().has(cell) }
}

// Keeps the first `count` passes. A yield in a later strip was worked out from that strip's load,
// so it's rubbed out too.
pub fn Board.rewind(edit self, count: Int) {
  require 0 <= count <= @passes.size
  claim @passes == (old @passes)[..count] and identical(@clues, old @clues)
  claim every cell: Cell {
    if (old self).has_later_smudge(count, cell) {
      @yields.at(cell) is none
    } else {
      @yields.at(cell) == old @yields.at(cell)
    }
  }

  regrown = @passes[count..].flat_map(pass => pass.strip().cells())
  for done, rubbed in regrown {
    invariant every cell: Cell {
      @yields.at(cell)
        == if @clues.is_smudge(cell) and regrown[..done].has(cell) {
          none
        } else {
          old @yields.at(cell)
        }
    }

    @pencil(rubbed, none)
  }

  @passes.truncate(count)
}

// Writes a yield on a smudge, or rubs it out. Any other cell is left alone.
pub fn Board.pencil(edit self, cell: Cell, amount: Yield?) {
  claim @passes == old @passes and identical(@clues, old @clues)
  claim every other: Cell {
    @yields.at(other)
      == if other == cell and @clues.is_smudge(cell) { amount } else { old @yields.at(other) }
  }

  if not @clues.field.has(cell) or @clues.printed.at(cell) is not none { return }
  match amount {
    some(digit) => @yields.yields[cell] = digit
    none => _ = @yields.yields.swap_remove(cell)
  }
}

// How a ticket compares with the strip that was drawn for it.
pub type Tally =
  | uncut
  | incomplete  // The strip has a smudge with nothing written on it.
  | agrees(total: Int)
  | disagrees(total: Int)

pub fn Board.tally(self, turn: Int) -> Tally {
  pass = @passes.get(turn) else return :uncut
  cells = pass.strip().cells()
  if @yields.gaps(cells) > 0 { return :incomplete }

  total = @yields.total(cells)
  if (@clues.loads[turn] else total) == total { :agrees(total) } else { :disagrees(total) }
}

// The smudges in cut strips that are blank or don't make up their loads, in the order of cutting.
pub fn Board.unsettled_smudges(self) -> List<Cell> {
  var cells = List<Cell>()
  for turn, pass in @passes {
    if @tally(turn) is :agrees(_) { continue }
    cells.append(pass.strip().cells().filter(cell => @clues.printed.at(cell) is none))
  }

  cells
}

// A player who has cleared the field wins just when every ticket agrees with its strip.
pub proof fn wins_when_tickets_agree(board: Board) {
  require board.passes.size > 0 and board.clues.field.left >= 0
  require every turn in 0..board.passes.size { board.tally(turn) returns _ }
  claim board.is_solved()
    == (board.is_cleared()
      and every turn in 0..board.passes.size { board.tally(turn) is :agrees(_) })

  spec (clues, last) = (board.clues, board.passes.size - 1)
  plot.strips_lie_inside(clues.field, board.passes)
  prove solver.objection(clues, last, board.passes[last]) is none
  if board.is_solved() {
    prove every pass in board.passes { board.yields.gaps(pass.strip().cells()) == 0 }
  }

  if board.is_cleared() and every turn in 0..board.passes.size { board.tally(turn) is :agrees(_) } {
    prove board.standing().is_empty() and board.passes.size == clues.loads.size
    prove every turn, pass in board.passes { board.yields.gaps(pass.strip().cells()) == 0 } by {
      prove board.tally(turn) is :agrees(_)
    }

    prove every cell in clues.field.cells() { board.yields.at(cell) is not none } by {
      plot.cuts_once(clues.field, board.passes, board.passes.size, cell)
      if board.passes.find_where(pass => pass.strip().has(cell)) is some(turn) {
        prove board.passes[turn].strip().cells().has(cell)
        prove board.yields.gaps(board.passes[turn].strip().cells()) == 0
      }
    }

    prove board.yields.restores(clues.printed, clues.field.cells())
    prove every turn, pass in board.passes { not clues.storm.catches(pass.standing, turn) }
    prove every turn, pass in board.passes {
      if clues.loads[turn] is some(load) { board.yields.total(pass.strip().cells()) == load }
    } by {
      prove board.tally(turn) is :agrees(_)
    }
  }
}
