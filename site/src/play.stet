// The game that's being played.
import ./rules/board { Board }
import ./rules/farm { Field }
import ./rules/plot { Edge }
import ./words

pub var field = Field.season(:paddock)
pub var board = Board(@field.puzzle().clues)

// An answer to the player's last move, which is shown in place of the usual advice.
var remark: Text? = none

pub live message = @remark else words.advice(@board)

pub fn cut(edge: Edge) {
  if @board.is_cleared() { return }
  match @board.cut(edge) {
    some(objection) => @remark = words.refusal(@board, edge, objection)
    none => settle()
  }
}

// Takes back every pass after the first `count`.
pub fn rewind(count: Int) {
  if not 0 <= count < @board.passes.size { return }
  @board.rewind(count)
  settle()
}

pub fn take_back() { rewind(@board.passes.size - 1) }

// Brings everything else into line with a board that has changed.
fn settle() { @remark = none }
