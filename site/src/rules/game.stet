// One try at a puzzle: the board, and the best ribbon that it can still win. Every move goes
// through here, so none can forget what it costs.
import ./board { Board }
import ./grid { Yield }
import ./hints { Hint }
import ./plot { Cell, Edge }
import ./progress { Attempt, Ribbon }
import ./puzzle { Puzzle }
import ./solver { Objection }

pub type Game { puzzle: Puzzle, pub readonly board: Board, pub readonly ribbon: Ribbon }
  claim identical(@board.clues, @puzzle.clues)
  claim every method { identical(@puzzle, old @puzzle) }
  // Gold is never kept once a strip has gone back, and a ribbon that's lost stays lost.
  claim every method except [play_again] {
    if @ribbon == :gold {
      old @ribbon == :gold and (old @board.passes).is_prefix_of(@board.passes)
    }
  }
  claim every method except [play_again] {
    if old @ribbon == :bronze { @ribbon == :bronze }
  }
  // No stray press spoils a win.
  claim every method except [play_again] {
    if old @board.is_solved() { identical(self, old self) }
  }

pub fn Game.new(take puzzle: Puzzle, attempt: Attempt = Attempt {}) -> Game {
  claim identical(result.puzzle, puzzle) and result.ribbon == attempt.ribbon

  Game { board: attempt.resume(puzzle.clues), ribbon: attempt.ribbon, puzzle }
}

pub fn Game.attempt(self) -> Attempt {
  claim result.ribbon == @ribbon

  Attempt.of(@board, @ribbon)
}

// Neither a strip nor a refusal costs anything.
pub fn Game.cut(edit self, edge: Edge) -> Objection? {
  require not @board.is_cleared()
  claim @ribbon == old @ribbon

  @board.cut(edge)
}

// Nor does a digit, right or wrong.
pub fn Game.pencil(edit self, cell: Cell, amount: Yield?) {
  claim @ribbon == old @ribbon

  if not @board.is_solved() { @board.pencil(cell, amount) }
}

// Takes back every pass after the first `count`, and returns false if there's none to take.
pub fn Game.rewind(edit self, count: Int) -> Bool {
  claim result == old (not @board.is_solved() and 0 <= count < @board.passes.size)
  claim if result {
    @board.passes == (old @board.passes)[..count]
  } else {
    identical(self, old self)
  }

  claim if result and old @ribbon != :bronze { @ribbon == :silver }

  if @board.is_solved() or not 0 <= count < @board.passes.size { return false }
  @board.rewind(count)
  if @ribbon == :gold { @ribbon = :silver }

  true
}

// Makes the move that a hint calls for, and says which that was.
pub fn Game.take_hint(edit self) -> Hint? {
  claim if result is none { identical(self, old self) } else { @ribbon == :bronze }

  if @board.is_solved() { return none }
  hint = try hints.next_hint(@board, @puzzle.answer)
  @ribbon = :bronze
  match hint {
    :rewind(count) => @board.rewind(count)
    :cut(edge) => _ = @board.cut(edge)
    :pencil(cell, amount) => @board.pencil(cell, amount)
  }

  hint
}

// Gold is on offer again, but only for a field that's been solved, and from the very start.
pub fn Game.play_again(edit self) {
  claim if old @board.is_solved() {
    @ribbon == :gold and @board.passes.is_empty() and @board.yields == @board.clues.printed
  } else {
    identical(self, old self)
  }

  if not @board.is_solved() { return }
  @board = Board(@puzzle.clues)
  @ribbon = :gold
}
