// The game that's being played.
import router
import storage
import ./playback
import ./rules/farm { Field, SeasonField }
import ./rules/game { Game }
import ./rules/grid { Yield }
import ./rules/plot { Cell, Edge }
import ./rules/progress { Attempt, Loss, Progress }
import ./words

live saved =
  storage.slot("progress", Progress {}, from_text: Progress.read, on.outside_change: catch_up())

pub live ribbons = @saved.value.ribbons

// What couldn't be read of the save, until a move replaces it with a sound one.
live loss: Loss? = if @saved.is_unreadable {
  :whole
} else if @saved.value.is_damaged {
  :part
} else {
  none
}

live address_key = router.query("field") else ""

pub var field = Field.season(:paddock)
var game = Game(@field.puzzle())

// What was saved for this field when this tab last opened it or moved.
var seen = Attempt {}

pub live board = @game.board
pub live is_solved = @board.is_solved()
pub live dead_ends = @game.dead_ends()
pub live fork = @dead_ends.fork(@board)

// The best ribbon that this attempt can still win.
pub live ribbon = @game.ribbon

// The smudge that a digit would be written on.
pub var chosen: Cell? = none

// An answer to the player's last move, which is shown in place of the usual advice.
var remark: Text? = none

pub live message = @remark else words.advice(@board, @dead_ends)

pub live first_unsolved =
  SeasonField.all.first_where(one => not @ribbons.has(Field.season(one).key()))

// Whether the address is being changed because it had a key that names no field.
var was_link_bad = false

task follow_address {
  restart on @address_key

  if Field.from_key(@address_key) is some(named) {
    open(named, is_link_bad: @was_link_bad)
    @was_link_bad = false
  } else {
    // The address has to name the field, or a friend who's sent it would get their own next one.
    @was_link_bad = not @address_key.is_empty()
    router.replace("?field={Field.season(@first_unsolved else SeasonField.paddock).key()}")
  }
}

fn open(wanted: Field, is_link_bad: Bool = false) {
  @field = wanted
  @seen = @saved.value.attempts.get(wanted.key()) else Attempt {}
  @game = Game(wanted.puzzle(), attempt: @seen)
  @remark = words.on_opening(is_link_bad, @loss)
  choose_unsettled()
  playback.jump_to_end(@board)
}

// Follows the moves that another tab has made on this field.
fn catch_up() {
  if @saved.value.has_moved_on(@field.key(), @seen) { open(@field) }
}

pub fn cut(edge: Edge) {
  if @board.is_cleared() { return }
  match @game.cut(edge) {
    some(objection) => @remark = words.refusal(@board, edge, objection)
    none => {
      choose_unsettled()
      settle()
    }
  }
}

// Answers a tap or a line that cuts nothing.
pub fn point_out(cell: Cell) {
  if @is_solved { return }
  if @board.clues.smudges().has(cell) {
    @chosen = cell
    @remark = none
  } else if @board.standing().has(cell) {
    @remark = words.how_to_cut
  }
}

pub fn pencil(amount: Yield?) {
  if @is_solved or @board.clues.smudges().is_empty() { return }
  cell = @chosen else {
    @remark = words.no_smudge_chosen
    return
  }

  @game.pencil(cell, amount)
  settle()
}

// Takes back every pass after the first `count`.
pub fn rewind(count: Int) {
  if not @game.rewind(count) { return }
  choose_unsettled()
  settle()
}

pub fn take_back() { rewind(@board.passes.size - 1) }

pub fn back_to_fork() {
  if @fork is some(count) { rewind(count) }
}

pub fn play_again() {
  @game.play_again()
  settle()
}

pub fn take_hint() {
  before = copy @board
  hint = @game.take_hint() else return
  if hint is :pencil(cell, _) { @chosen = cell } else { choose_unsettled() }
  settle(remark: if @is_solved { none } else { words.hint_given(before, hint) })
}

fn choose_unsettled() { @chosen = @board.unsettled_smudges().last() }

// Brings everything else into line with a board that has changed.
fn settle(remark: Text? = none) {
  @remark = remark
  if @is_solved { @chosen = none }
  playback.follow(@board)

  (key, before, attempt, is_won) = (@field.key(), copy @seen, @game.attempt(), @is_solved)
  if @saved.change(it => it.record(key, before, attempt, is_won)) {
    @seen = attempt
  } else {
    // A tab that was frozen misses news, so this move was made on a board that's out of date.
    open(@field)
    @remark = words.move_dropped
  }
}
