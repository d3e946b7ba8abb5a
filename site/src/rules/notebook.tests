// A slow model of the dead ends, as a player would keep them on paper. It finds each patch by its
// cells and each way on by trying the edges, and shares no code with trails.stet.
import json
import random
import ./board { Board }
import ./farm { Acreage, Field, Place, SeasonField }
import ./game { Game }
import ./plot { Cell, Edge }
import ./progress { Attempt }
import ./trails

// Each patch that's been reached is kept with a board on which it stands.
type Notebook { reached: Map<List<Cell>, Board> = Map(), dead: Set<List<Cell>> = Set() }

fn patch_on(board: Board) -> List<Cell> { board.standing().cells() }

// The board after this edge, unless the clues refuse it.
fn after(take board: Board, edge: Edge) -> Board? {
  if board.is_cleared() or board.cut(edge) is not none { return none }
  board
}

fn Notebook.crosses(self, board: Board, edge: Edge) -> Bool {
  after(board, edge) is some(next) and @dead.has(patch_on(next))
}

fn Notebook.marks(self, take board: Board, turn: Int) -> Bool {
  if turn >= board.passes.size { return false }
  board.rewind(turn + 1)
  @dead.has(patch_on(board))
}

// Notes the patch that stands, and goes over all of them until no more turn out to be dead ends.
fn Notebook.note(edit self, standing: Board) {
  if not standing.is_cleared() { @reached[patch_on(standing)] = standing }
  loop {
    known = @dead.size
    for patch, board in @reached {
      if @dead.has(patch) { continue }
      if Edge.all.all(edge => after(board, edge) is none or @crosses(board, edge)) {
        @dead.add(patch)
      }
    }

    if @dead.size == known { return }
  }
}

// The latest ticket at which a trail from this board gets stuck, found a pass at a time.
fn last_stop(board: Board) -> Int {
  var boards: List<Board> = [board], ticket = board.passes.size
  while not boards.is_empty() {
    ticket += 1
    var next = Map<List<Cell>, Board>()
    for one in boards {
      for later in Edge.all.filter_map(edge => after(one, edge)) { next[patch_on(later)] = later }
    }

    boards = next.values()
  }

  ticket
}

fn cut_in_both(edit game: Game, edit notes: Notebook, edge: Edge) {
  if game.board.is_cleared() { return }
  (next, is_crossed) = (after(game.board, edge), notes.crosses(game.board, edge))
  objection = game.cut(edge)
  expect (objection == :dead_end) == is_crossed
  expect (objection is none) == (next is not none and not is_crossed)
  if is_crossed and next is some(lost) {
    expect trails.fails_by(lost.clues, lost.passes.size, lost.standing()) == last_stop(lost)
  }
}

fn hint_in_both(edit game: Game, edit notes: Notebook) {
  var before = copy game.board
  if game.take_hint() is some(:rewind(count)) {
    before.rewind(count + 1)
    notes.dead.add(patch_on(before))
  }
}

fn expect_agreement(game: Game, notes: Notebook) {
  (board, known) = (game.board, game.dead_ends())
  expect Set.of(known.patches.map(patch => patch.cells())) == notes.dead
  for edge in Edge.all {
    expect known.crosses(board, edge) == notes.crosses(board, edge)
  }

  fork = known.fork(board) else board.passes.size
  for turn in 0..board.clues.loads.size {
    expect known.marks(board, turn) == notes.marks(board, turn)
    expect notes.marks(board, turn) == (fork <= turn < board.passes.size)
  }
}

fn play_in_both(field: Field, seed: u64) {
  puzzle = field.puzzle()
  var game = Game(puzzle), notes = Notebook {}, rng = random.new(seed)
  for _ in 0..300 {
    match rng.below(40) {
      0 => hint_in_both(edit game, edit notes)
      1 => game = Game(puzzle, attempt: json.decode<Attempt>(json.encode(game.attempt())))
      2 => _ = game.rewind(0)
      3..=5 => _ = game.rewind(game.board.passes.size - 1)
      6..=9 => if game.dead_ends().fork(game.board) is some(count) { expect game.rewind(count) }
      10..=12 => for cell in game.board.unsettled_smudges() {
        game.pencil(cell, if rng.below(2) == 0 { puzzle.answer.yields.at(cell) } else { some(1) })
      }
      else => cut_in_both(edit game, edit notes, Edge.all[rng.below(4)])
    }

    notes.note(game.board)
    expect_agreement(game, notes)
    if game.board.is_solved() {
      game.play_again()
      notes = Notebook {}
    }
  }
}

test "drawn play on the season's fields finds just the dead ends that a notebook does" {
  set_time_limit(2m)
  play_in_both(Field.season(SeasonField.all[each(0..12)]), each(1, 2))
}

// Field 4568 has the most false trails of the first 8,000 vast ones.
test "drawn play on numbered fields finds just the dead ends that a notebook does" {
  set_time_limit(2m)
  play_in_both(Field.numbered(Acreage.all[each(0..3)], :plain, Place(each(0, 1, 2, 4568))), 3)
}
