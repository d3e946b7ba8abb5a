// The game that's being played, and the moves that a player can make in it.
import ./playback
import ./rules/farm { Field }
import ./rules/game { Game }
import ./rules/grid { Yield }
import ./rules/plot { Cell, Edge }
import ./save
import ./words

pub var field = Field.season(:paddock)
var game = Game(@field.puzzle())

pub live board = @game.board
pub live is_solved = @board.is_solved()
pub live dead_ends = @game.dead_ends()
pub live fork = @dead_ends.fork(@board)

// The best ribbon that this attempt can still win.
pub live ribbon = @game.ribbon

// The smudge that a digit would be written on.
pub var chosen: Cell? = none

// An answer to the player's last move, which is shown in place of the usual advice.
var remark: Text? = none

pub live message = @remark else words.advice(@board, @dead_ends)

// Opens a field as it was last saved.
pub fn open(wanted: Field, is_link_bad: Bool = false) {
  @field = wanted
  @game = Game(wanted.puzzle(), attempt: save.load(wanted))
  @remark = words.on_opening(is_link_bad, save.loss)
  choose_unsettled()
  playback.jump_to_end(@board)
}

pub fn cut(edge: Edge) {
  if @board.is_cleared() { return }
  match @game.cut(edge) {
    some(objection) => @remark = words.refusal(@board, edge, objection)
    none => {
      choose_unsettled()
      finish_move()
    }
  }
}

// Answers a tap or a line that cuts nothing.
pub fn point_out(cell: Cell) {
  if @is_solved { return }
  if @board.clues.smudges().has(cell) {
    @chosen = cell
    @remark = none
  } else if @board.standing().has(cell) {
    @remark = words.how_to_cut
  }
}

pub fn pencil(amount: Yield?) {
  if @is_solved or @board.clues.smudges().is_empty() { return }
  cell = @chosen else {
    @remark = words.no_smudge_chosen
    return
  }

  @game.pencil(cell, amount)
  finish_move()
}

// Takes back every pass after the first `count`.
pub fn rewind(count: Int) {
  if not @game.rewind(count) { return }
  choose_unsettled()
  finish_move()
}

pub fn take_back() { rewind(@board.passes.size - 1) }

pub fn back_to_fork() {
  if @fork is some(count) { rewind(count) }
}

pub fn play_again() {
  @game.play_again()
  finish_move()
}

pub fn take_hint() {
  before = copy @board
  hint = @game.take_hint() else return
  if hint is :pencil(cell, _) { @chosen = cell } else { choose_unsettled() }
  finish_move(remark: if @is_solved { none } else { words.hint_given(before, hint) })
}

fn choose_unsettled() { @chosen = @board.unsettled_smudges().last() }

// Shows and saves the move that's just been made. But a tab that was frozen misses news, and if
// another has played this field meanwhile, the move is thrown away and the saved try is opened.
fn finish_move(remark: Text? = none) {
  @remark = remark
  if @is_solved { @chosen = none }
  playback.follow(@board)

  if not save.record(@field, @game.attempt(), @is_solved) {
    open(@field)
    @remark = words.move_dropped
  }
}
