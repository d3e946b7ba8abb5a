// One try at a puzzle: the board, the best ribbon that it can still win, and the trails that have
// been tried. Every move goes through here, so none can forget what it costs.
import ./board { Board }
import ./clues { Answer }
import ./grid { Yield }
import ./hints { Hint }
import ./plot { Cell, Edge }
import ./progress { Attempt, Ribbon }
import ./puzzle { Puzzle }
import ./solver { Objection }
import ./trails { DeadEnds, Trails }

pub type Game {
  puzzle: Puzzle,
  pub readonly board: Board,
  pub readonly ribbon: Ribbon,
  trails: Trails,
}
  claim identical(@board.clues, @puzzle.clues)
  claim every method { identical(@puzzle, old @puzzle) }
  // Gold is never kept once a strip has gone back, and a ribbon that's lost stays lost.
  claim every method except [play_again] {
    if @ribbon == :gold {
      old @ribbon == :gold and (old @board.passes).is_prefix_of(@board.passes)
    }
  }
  claim every method except [play_again] {
    if old @ribbon == :bronze { @ribbon == :bronze }
  }
  // No stray press spoils a win.
  claim every method except [play_again] {
    if old @board.is_solved() { identical(self, old self) }
  }

pub fn Game.new(take puzzle: Puzzle, attempt: Attempt = Attempt {}) -> Game {
  claim identical(result.puzzle, puzzle) and result.ribbon == attempt.ribbon

  board = attempt.resume(puzzle.clues)
  var trails = attempt.trails()

  // An older save lists no patches.
  for pass in board.passes { trails.reach(pass.rest()) }

  // No hint rules out a patch of the answer, or one on the present trail, but an edit could.
  trails.hinted.retain(
    patch => not plot.leaves(puzzle.answer.passes, patch) and not plot.leaves(board.passes, patch)
  )

  Game { board, ribbon: attempt.ribbon, trails, puzzle }
}

pub fn Game.attempt(self) -> Attempt {
  claim result.ribbon == @ribbon

  Attempt.of(@board, @ribbon, trails: @trails)
}

pub fn Game.dead_ends(self) -> DeadEnds { @trails.dead_ends(@board.clues) }

// Neither a strip nor a refusal costs anything.
pub fn Game.cut(edit self, edge: Edge) -> Objection? {
  require not @board.is_cleared()
  spec wanted = old @board.standing().pass_along(edge)
  claim @ribbon == old @ribbon and identical(@board.yields, old @board.yields)
  claim @board.passes
    == if result is none { old @board.passes + [wanted] } else { old @board.passes }

  // The right strip is never refused.
  claim if (old @board.passes + [wanted]).is_prefix_of(@puzzle.answer.passes) { result is none }

  proof solver.allows_true_pass(@puzzle.clues, @puzzle.answer, @board.passes.size)
  if @dead_ends().crosses(@board, edge) { return :dead_end }
  objection = @board.cut(edge)
  if objection is none { @trails.reach(@board.standing()) }

  objection
}

// Nor does a digit, right or wrong.
pub fn Game.pencil(edit self, cell: Cell, amount: Yield?) {
  claim @ribbon == old @ribbon and @board.passes == old @board.passes
  claim if @board.clues.is_smudge(cell) and not old @board.is_solved() {
    @board.yields.at(cell) == amount
  }

  claim every other: Cell {
    other == cell or @board.yields.at(other) == old @board.yields.at(other)
  }

  if not @board.is_solved() { @board.pencil(cell, amount) }
}

// Takes back every pass after the first `count`, and returns false if there's none to take.
pub fn Game.rewind(edit self, count: Int) -> Bool {
  claim result == old (not @board.is_solved() and 0 <= count < @board.passes.size)
  claim if result {
    @board.passes == (old @board.passes)[..count]
  } else {
    identical(self, old self)
  }

  claim if result and old @ribbon != :bronze { @ribbon == :silver }

  // The digits in those strips are rubbed out, and no other is touched.
  claim every cell: Cell {
    @board.yields.at(cell)
      == if result and (old @board).has_later_smudge(count, cell) {
        none
      } else {
        old @board.yields.at(cell)
      }
  }

  if @board.is_solved() or not 0 <= count < @board.passes.size { return false }
  @board.rewind(count)
  if @ribbon == :gold { @ribbon = :silver }

  true
}

// Makes the move that a hint calls for, and says which that was.
pub fn Game.take_hint(edit self) -> Hint? {
  claim if result is none { identical(self, old self) } else { @ribbon == :bronze }
  claim (result is none) == old @board.is_solved()
  claim if result is some(hint) { hints.is_true(hint, old @board, @puzzle) }
  claim if result is not none { hints.is_on_course(@board, @puzzle) }
  claim match result {
    some(:rewind(count)) => @board.passes.size == count
    some(:cut(_)) => @board.passes.size == old @board.passes.size + 1
    some(:pencil(cell, amount)) =>
      @board.passes == old @board.passes and @board.yields.at(cell) == amount
    none => true
  }

  // It touches no digit but the one that it gives, or those in the strips that it takes back.
  claim every cell: Cell {
    @board.yields.at(cell) == match result {
      some(:pencil(given, amount)) if given == cell => some(amount)
      some(:rewind(count)) if (old @board).has_later_smudge(count, cell) => none
      else => old @board.yields.at(cell)
    }
  }

  // So hints alone finish any field from any position.
  claim if result is not none { 0 <= @steps_left() < old @steps_left() }

  hint = try hints.next_hint(@board, @puzzle)
  spec before = @board
  @ribbon = :bronze
  match hint {
    :rewind(count) => {
      @trails.hinted.push(@board.passes[count].rest())
      @board.rewind(count)
    }
    :cut(edge) => {
      // A hint never asks for a strip from a bare field, which would panic.
      prove not @board.is_cleared()
      _ = @cut(edge)
    }
    :pencil(cell, amount) => {
      @board.pencil(cell, amount)
      proof grid.mends_one(
        before.yields,
        @board.yields,
        @puzzle.answer.yields,
        @puzzle.clues.smudges(),
        cell,
      )
    }
  }

  hint
}

// The most hints that it can take to finish: one to undo a wrong turn, one for each strip that's
// missing, and one for each smudge that's blank or wrong.
spec fn Game.steps_left(self) -> Int {
  claim result <= 1 + @board.clues.loads.size + @board.clues.smudges().size

  (answer, smudges) = (@puzzle.answer, @puzzle.clues.smudges())
  if not hints.is_on_course(@board, @puzzle) { return 1 + answer.passes.size + smudges.size }

  answer.passes.size - @board.passes.size + @board.yields.differences(answer.yields, smudges)
}

// Gold is on offer again, but only for a field that's been solved, and from the very start.
pub fn Game.play_again(edit self) {
  claim if old @board.is_solved() {
    @ribbon == :gold and @board.passes.is_empty() and @board.yields == @board.clues.printed
  } else {
    identical(self, old self)
  }

  if not @board.is_solved() { return }
  @board = Board(@puzzle.clues)
  @ribbon = :gold
  @trails = Trails {}
}

// A game is won just when it has the answer's strips, and the answer's digit on each smudge.
pub proof fn is_won_by_the_answer(game: Game) {
  spec answer = game.puzzle.answer
  claim game.board.is_solved()
    == (game.board.passes == answer.passes and every cell in game.board.clues.smudges() {
      game.board.yields.at(cell) == answer.yields.at(cell)
    })

  puzzle.wins_just_with_the_answer(game.puzzle, Answer {
    passes: game.board.passes,
    yields: game.board.yields,
  })
}

// Saving a game and opening it again loses no strip, digit or ribbon, and adds none.
pub proof fn outlasts_a_reload(game: Game) {
  spec resumed = Game(game.puzzle, attempt: game.attempt())
  claim resumed.ribbon == game.ribbon and resumed.board.passes == game.board.passes
  claim every cell in game.board.clues.field.cells() {
    resumed.board.yields.at(cell) == game.board.yields.at(cell)
  }
}
