// The smallest step that takes a board toward its answer.
import ./board { Board }
import ./clues { Answer }
import ./grid { Yield }
import ./plot { Cell, Edge }
import ./puzzle { Puzzle, wins_just_with_the_answer }

pub type Hint = rewind(Int) | cut(Edge) | pencil(Cell, Yield)

// A wrong strip comes first, then a smudge in a strip that's been cut, and then the next strip.
pub fn next_hint(board: Board, puzzle: Puzzle) -> Hint? {
  proved require identical(board.clues, puzzle.clues)
  claim (result is none) == board.is_solved()
  claim if result is some(hint) { is_true(hint, board, puzzle) }

  proof wins_just_with_the_answer(puzzle, Answer { passes: board.passes, yields: board.yields })
  answer = puzzle.answer
  for turn, pass in board.passes {
    if pass != answer.passes[turn] { return :rewind(turn) }
  }

  for cell in board.clues.smudges() {
    amount = answer.yields.at(cell) else panic("an answer has every yield")
    if not board.standing().has(cell) and board.yields.at(cell) != amount {
      return :pencil(cell, amount)
    }
  }

  coming = try answer.passes.get(board.passes.size)
  :cut(coming.edge)
}

// Whether every strip that's been drawn is the answer's.
pub spec fn is_on_course(board: Board, puzzle: Puzzle) -> Bool {
  board.passes.is_prefix_of(puzzle.answer.passes)
}

// A hint takes back no right strip, and gives only a strip or a digit of the answer.
pub spec fn is_true(hint: Hint, board: Board, puzzle: Puzzle) -> Bool {
  answer = puzzle.answer
  match hint {
    :rewind(count) => 0 <= count < board.passes.size
      and board.passes[..count].is_prefix_of(answer.passes)
      and answer.passes.get(count) != board.passes[count]
    :cut(edge) => is_on_course(board, puzzle)
      and answer.passes.get(board.passes.size) == board.standing().pass_along(edge)
    :pencil(cell, amount) => is_on_course(board, puzzle)
      and board.clues.is_smudge(cell)
      and answer.yields.at(cell) == amount
      and board.yields.at(cell) != amount
  }
}
