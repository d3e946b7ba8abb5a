// How far the picture has got. It follows the board, so that no move has to wait for a combine.
import ./rules/board { Board }
import ./rules/timeline { ticks_per_pass }

// In ticks a millisecond.
const replay_speed = 0.75

// A replay that's `cued` starts once the last combine is through.
type Mode = following | cued | replaying

var mode = Mode.following
pub var playhead = 0

pub live replayed_turn: Int? = if @mode == :replaying { @playhead / ticks_per_pass } else { none }

pub fn jump_to_end(board: Board) {
  @mode = :following
  @playhead = timeline.end(board)
}

// Starts after a board that has just changed.
pub fn follow(board: Board) {
  @mode = if board.is_solved() { :cued } else { :following }
  @playhead = min(@playhead, timeline.end_of_passes(board))
}

pub fn replay() {
  @mode = :replaying
  @playhead = 0
}

// Moves on by a frame. For someone who wants less motion, only a replay that they ask for moves.
pub fn advance(board: Board, milliseconds: F64, is_calm: Bool) {
  if is_calm and @mode != :replaying { return jump_to_end(board) }
  if @mode == :cued and @playhead >= timeline.end_of_passes(board) { return replay() }

  behind = max(timeline.end(board) - @playhead, 0)
  catching_up = 0.8 + 0.5 * F64(behind) / F64(ticks_per_pass)
  speed = if @mode == :replaying { replay_speed } else { catching_up }
  @playhead += (milliseconds * speed).ceil().to_int_clamped(0, behind)
}
