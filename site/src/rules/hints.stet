// The smallest step that takes a board toward its answer.
import ./board { Board }
import ./clues { Answer }
import ./grid { Yield }
import ./plot { Cell, Edge }

pub type Hint = rewind(Int) | cut(Edge) | pencil(Cell, Yield)

// A wrong strip comes first, then a smudge in a strip that's been cut, and then the next strip.
pub fn next_hint(board: Board, answer: Answer) -> Hint? {
  for turn, pass in board.passes {
    if pass != answer.passes[turn] { return :rewind(turn) }
  }

  for cell in board.clues.smudges() {
    amount = answer.yields.at(cell) else panic("an answer has every yield")
    if not board.standing().has(cell) and board.yields.at(cell) != amount {
      return :pencil(cell, amount)
    }
  }

  coming = try answer.passes.get(board.passes.size)
  :cut(coming.edge)
}
