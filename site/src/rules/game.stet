// One try at a puzzle: the board, the best ribbon that it can still win, and the trails that have
// been tried. Every move goes through here, so none can forget what it costs.
import ./board { Board }
import ./clues { Answer }
import ./grid { Yield }
import ./hints { Hint }
import ./mending
import ./plot { Cell, Edge, Plot }
import ./progress { Attempt, Ribbon }
import ./puzzle { Puzzle }
import ./solver { Objection }
import ./trails { DeadEnds, Trails }

pub type Game {
  puzzle: Puzzle,
  pub readonly board: Board,
  pub readonly ribbon: Ribbon,
  trails: Trails,
}
  claim identical(@board.clues, @puzzle.clues)
  claim every method { identical(@puzzle, old @puzzle) }
  // Gold is never kept once a strip has gone back, and a ribbon that's lost stays lost.
  claim every method except [play_again] {
    if @ribbon == :gold {
      old @ribbon == :gold and (old @board.passes).is_prefix_of(@board.passes)
    }
  }
  claim every method except [play_again] {
    if old @ribbon == :bronze { @ribbon == :bronze }
  }
  // No stray press spoils a win.
  claim every method except [play_again] {
    if old @board.is_solved() { identical(self, old self) }
  }
  // A patch is reached just by cutting down to it, and is remembered until Play again.
  claim every pass in @board.passes { @trails.reached.has(pass.rest()) }
  claim every method except [play_again] {
    every patch: Plot {
      @trails.reached.has(patch)
        == ((old @trails).reached.has(patch) or plot.leaves(@board.passes, patch))
    }
  }
  // Only a hint rules out a patch unexplored, and never one of the answer or the present trail.
  claim every method except [play_again, take_hint] { @trails.hinted == old @trails.hinted }
  claim not @trails.hinted.has(@puzzle.clues.field)
  claim every pass in @puzzle.answer.passes { not @trails.hinted.has(pass.rest()) }
  claim every pass in @board.passes { not @trails.hinted.has(pass.rest()) }

pub fn Game.new(take puzzle: Puzzle, attempt: Attempt = Attempt {}) -> Game {
  claim identical(result.puzzle, puzzle) and result.ribbon == attempt.ribbon

  // Opening a try adds nothing to what was saved but the patches along its strips.
  claim every patch: Plot {
    result.trails.reached.has(patch)
      == (attempt.trails().reached.has(patch) or plot.leaves(result.board.passes, patch))
  }

  claim every patch in result.trails.hinted { attempt.trails().hinted.has(patch) }

  board = mending.resume(attempt, puzzle.clues)
  trails = mending.resume_trails(attempt, board.passes, puzzle)

  Game { board, ribbon: attempt.ribbon, trails, puzzle }
}

pub fn Game.attempt(self) -> Attempt {
  claim result.ribbon == @ribbon

  Attempt.of(@board, @ribbon, trails: @trails)
}

pub fn Game.dead_ends(self) -> DeadEnds { @trails.dead_ends(@board.clues) }

// Neither a strip nor a refusal costs anything.
pub fn Game.cut(edit self, edge: Edge) -> Objection? {
  require not @board.is_cleared()
  spec wanted = old @board.standing().pass_along(edge)
  claim @ribbon == old @ribbon and identical(@board.yields, old @board.yields)
  claim @board.passes
    == if result is none { old @board.passes + [wanted] } else { old @board.passes }

  // A strip that the clues allow is refused just if it leaves a dead end, and then it's crossed.
  spec is_allowed = solver.objection(old @board.clues, old @board.passes.size, wanted) is none
  spec is_dead_end = (old self).dead_ends().patches.has(wanted.rest())
  claim (result is none) == (is_allowed and not is_dead_end)
  claim (result == :dead_end) == (is_allowed and is_dead_end)
  claim (result == :dead_end) == (old self).dead_ends().crosses(old @board, edge)

  // The right strip is never refused.
  claim if (old @board.passes + [wanted]).is_prefix_of(@puzzle.answer.passes) { result is none }

  proof solver.allows_true_pass(@puzzle.clues, @puzzle.answer, @board.passes.size)
  proof trails.spares_an_answer(@trails, @puzzle.clues, @puzzle.answer, @board.passes.size)
  if @dead_ends().crosses(@board, edge) { return :dead_end }
  objection = @board.cut(edge)
  if objection is none { @trails.reach(@board.standing()) }

  objection
}

// Nor does a digit, right or wrong.
pub fn Game.pencil(edit self, cell: Cell, amount: Yield?) {
  claim @ribbon == old @ribbon and @board.passes == old @board.passes
  claim if @board.clues.is_smudge(cell) and not old @board.is_solved() {
    @board.yields.at(cell) == amount
  }

  claim every other: Cell {
    other == cell or @board.yields.at(other) == old @board.yields.at(other)
  }

  if not @board.is_solved() { @board.pencil(cell, amount) }
}

// Takes back every pass after the first `count`, and returns false if there's none to take.
pub fn Game.rewind(edit self, count: Int) -> Bool {
  claim result == old (not @board.is_solved() and 0 <= count < @board.passes.size)
  claim if result {
    @board.passes == (old @board.passes)[..count]
  } else {
    identical(self, old self)
  }

  claim if result and old @ribbon != :bronze { @ribbon == :silver }

  // The digits in those strips are rubbed out, and no other is touched.
  claim every cell: Cell {
    @board.yields.at(cell)
      == if result and (old @board).has_later_smudge(count, cell) {
        none
      } else {
        old @board.yields.at(cell)
      }
  }

  if @board.is_solved() or not 0 <= count < @board.passes.size { return false }
  @board.rewind(count)
  if @ribbon == :gold { @ribbon = :silver }

  true
}

// Makes the move that a hint calls for, and says which that was.
pub fn Game.take_hint(edit self) -> Hint? {
  claim if result is none { identical(self, old self) } else { @ribbon == :bronze }
  claim (result is none) == old @board.is_solved()
  claim if result is some(hint) { hints.is_true(hint, old @board, @puzzle) }
  claim if result is not none { hints.is_on_course(@board, @puzzle) }
  claim match result {
    some(:rewind(count)) => @board.passes.size == count
    some(:cut(_)) => @board.passes.size == old @board.passes.size + 1
    some(:pencil(cell, amount)) =>
      @board.passes == old @board.passes and @board.yields.at(cell) == amount
    none => true
  }

  // It touches no digit but the one that it gives, or those in the strips that it takes back.
  claim every cell: Cell {
    @board.yields.at(cell) == match result {
      some(:pencil(given, amount)) if given == cell => some(amount)
      some(:rewind(count)) if (old @board).has_later_smudge(count, cell) => none
      else => old @board.yields.at(cell)
    }
  }

  // It rules out the patch that the first wrong turn left, and no other.
  claim @trails.hinted == match result {
    some(:rewind(count)) => old @trails.hinted + [(old @board.passes)[count].rest()]
    else => old @trails.hinted
  }

  // So hints alone finish any field from any position.
  claim if result is not none { 0 <= @steps_left() < old @steps_left() }

  hint = try hints.next_hint(@board, @puzzle)
  spec before = @board
  @ribbon = :bronze
  match hint {
    :rewind(count) => {
      proof trails.leaves_the_route(@board.clues.field, @puzzle.answer.passes, @board.passes, count)
      proof trails.counts_passes(@board.clues.field, @board.passes, count + 1)
      @trails.hinted.push(@board.passes[count].rest())
      @board.rewind(count)
    }
    :cut(edge) => {
      // A hint never asks for a strip from a bare field, which would panic.
      prove not @board.is_cleared()
      _ = @cut(edge)
    }
    :pencil(cell, amount) => {
      @board.pencil(cell, amount)
      proof grid.mends_one(
        before.yields,
        @board.yields,
        @puzzle.answer.yields,
        @puzzle.clues.smudges(),
        cell,
      )
    }
  }

  hint
}

// The most hints that it can take to finish: one to undo a wrong turn, one for each strip that's
// missing, and one for each smudge that's blank or wrong.
spec fn Game.steps_left(self) -> Int {
  claim result <= 1 + @board.clues.loads.size + @board.clues.smudges().size

  (answer, smudges) = (@puzzle.answer, @puzzle.clues.smudges())
  if not hints.is_on_course(@board, @puzzle) { return 1 + answer.passes.size + smudges.size }

  answer.passes.size - @board.passes.size + @board.yields.differences(answer.yields, smudges)
}

// Gold is on offer again, but only for a field that's been solved, and from the very start.
pub fn Game.play_again(edit self) {
  claim if old @board.is_solved() {
    @ribbon == :gold
      and @board.passes.is_empty()
      and @board.yields == @board.clues.printed
      and @trails == Trails {}
  } else {
    identical(self, old self)
  }

  if not @board.is_solved() { return }
  @board = Board(@puzzle.clues)
  @ribbon = :gold
  @trails = Trails {}
}

// A game is won just when it has the answer's strips, and the answer's digit on each smudge.
pub proof fn is_won_by_the_answer(game: Game) {
  spec answer = game.puzzle.answer
  claim game.board.is_solved()
    == (game.board.passes == answer.passes and every cell in game.board.clues.smudges() {
      game.board.yields.at(cell) == answer.yields.at(cell)
    })

  puzzle.wins_just_with_the_answer(game.puzzle, Answer {
    passes: game.board.passes,
    yields: game.board.yields,
  })
}

// Whatever was pressed or saved, a strip of the answer is never crossed out or marked. So a game
// that's won has no marks.
pub proof fn never_rules_out_the_answer(game: Game, turn: Int, edge: Edge) {
  spec (board, right) = (game.board, game.puzzle.answer.passes)

  require 0 <= turn < right.size

  claim if board.passes.get(turn) == right[turn] { not game.dead_ends().marks(board, turn) }
  claim if board.standing().pass_along(edge) == right[turn] {
    not game.dead_ends().crosses(board, edge)
  }

  trails.spares_an_answer(game.trails, board.clues, game.puzzle.answer, turn)
}

// Whatever was pressed or saved, a player who has cut only the answer's strips is never stuck or
// in a dead end, which are the two grounds for saying that an earlier strip is wrong.
pub proof fn never_blames_the_answer(game: Game) {
  spec (board, answer) = (game.board, game.puzzle.answer)

  require board.passes.is_prefix_of(answer.passes) and not board.is_cleared()

  claim not board.is_stuck() and not game.dead_ends().patches.has(board.standing())

  solver.allows_true_pass(board.clues, answer, board.passes.size)
  trails.spares_an_answer(game.trails, board.clues, answer, board.passes.size)
  if board.passes.size > 0 {
    trails.spares_an_answer(game.trails, board.clues, answer, board.passes.size - 1)
  }
}

// A ticket is marked just when its strip left wheat with no way on, and then so is the next.
pub proof fn marks_what_has_no_way_on(game: Game, turn: Int) {
  spec (board, known) = (game.board, game.dead_ends())

  require 0 <= turn < board.passes.size

  spec patch = board.passes[turn].rest()
  claim known.marks(board, turn)
    == (not patch.is_empty() and trails.has_no_way_on(board.clues, turn + 1, patch, known.patches))
  claim if known.marks(board, turn) and turn + 1 < board.passes.size {
    known.marks(board, turn + 1)
  }

  trails.counts_passes(board.clues.field, board.passes, turn + 1)
}

// The strips from the fork on are just the marked ones.
pub proof fn forks_before_the_marks(game: Game, turn: Int) {
  spec (board, known) = (game.board, game.dead_ends())

  require 0 <= turn < board.passes.size

  claim known.marks(board, turn) == (known.fork(board) is some(count) and count <= turn)

  if turn > 0 {
    forks_before_the_marks(game, turn - 1)
    marks_what_has_no_way_on(game, turn - 1)
  }
}

// Saving a game and opening it again loses no strip, digit, ribbon or dead end, and adds none.
pub proof fn outlasts_a_reload(game: Game) {
  spec resumed = Game(game.puzzle, attempt: game.attempt())
  claim resumed.ribbon == game.ribbon and resumed.board.passes == game.board.passes
  claim resumed.trails == game.trails and resumed.dead_ends() == game.dead_ends()
  claim every cell in game.board.clues.field.cells() {
    resumed.board.yields.at(cell) == game.board.yields.at(cell)
  }

  spec (present, answer) = (game.board.passes, game.puzzle.answer.passes)
  prove every patch in game.trails.hinted {
    not present.map(pass => pass.rest()).has(patch)
      and not answer.map(pass => pass.rest()).has(patch)
  }
}
