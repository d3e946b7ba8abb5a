// The game that's being played.
import ./rules/board { Board }
import ./rules/farm { Field }
import ./rules/plot { Cell, Edge }
import ./rules/timeline { ticks_per_pass }
import ./words

pub var field = Field.season(:paddock)
pub var board = Board(@field.puzzle().clues)

// An answer to the player's last move, which is shown in place of the usual advice.
var remark: Text? = none

// How far the picture has got. It follows the board, so that no move has to wait for a combine.
pub var playhead = 0
live last_tick = timeline.end(@board)

pub live message = @remark else words.advice(@board)

pub fn cut(edge: Edge) {
  if @board.is_cleared() { return }
  match @board.cut(edge) {
    some(objection) => @remark = words.refusal(@board, edge, objection)
    none => settle()
  }
}

// Answers a tap or a line that cuts nothing.
pub fn point_out(cell: Cell) {
  if @board.standing().has(cell) {
    @remark = "To cut a strip, drag along an outer row or column of the wheat."
  }
}

// Takes back every pass after the first `count`.
pub fn rewind(count: Int) {
  if not 0 <= count < @board.passes.size { return }
  @board.rewind(count)
  settle()
}

pub fn take_back() { rewind(@board.passes.size - 1) }

// Brings everything else into line with a board that has changed.
fn settle() {
  @remark = none
  @playhead = min(@playhead, @last_tick)
}

// Moves the picture on by a frame. The further behind the board it is, the faster it goes.
pub fn advance(milliseconds: F64, is_calm: Bool) {
  behind = @last_tick - @playhead
  speed = 0.8 + 0.5 * F64(behind) / F64(ticks_per_pass)
  @playhead += if is_calm {
    behind
  } else {
    (milliseconds * speed).ceil().to_int_clamped(0, behind)
  }
}
