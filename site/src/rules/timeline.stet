// How a board's passes play out on the screen. A *playhead* counts ticks from the first pass, and
// says both where the combine is and where the rain is, so the two can't drift apart.
import ./board { Board }

// Shares of a strip or a column are counted in thousandths.
pub const whole = 1000

pub const ticks_per_pass = 1000

// The combine drives for this much of a pass, and the storm moves in what's left.
const driving_ticks = 800

// After the harvest, the storm crosses the rest of the field at this many ticks a column.
const sweeping_ticks = 500

pub fn end_of_passes(board: Board) -> Int { board.passes.size * ticks_per_pass }

// Where the playhead comes to rest. Only a solved field is left to the storm.
pub fn end(board: Board) -> Int {
  dry_columns = board.clues.field.width() - board.clues.storm.front(board.passes.size)
  end_of_passes(board) + if board.is_solved() { dry_columns * sweeping_ticks } else { 0 }
}

// How much of this pass's drive is done.
pub fn driven(playhead: Int, turn: Int) -> Int {
  (playhead - turn * ticks_per_pass).clamp(0, driving_ticks) * whole / driving_ticks
}

// How far the rain has come from the field's west side.
pub fn rain_line(board: Board, playhead: Int) -> Int {
  storm = board.clues.storm
  overtime = playhead - end_of_passes(board)
  if overtime >= 0 {
    return storm.front(board.passes.size) * whole + overtime * whole / sweeping_ticks
  }

  turn = playhead / ticks_per_pass
  from = storm.front(turn) * whole
  waited = playhead % ticks_per_pass - driving_ticks
  if waited <= 0 or storm.front(turn + 1) == storm.front(turn) { return from }

  from + waited * whole / (ticks_per_pass - driving_ticks)
}

// At no tick is the rain on a strip that the combine hasn't finished.
pub proof fn combine_stays_ahead(board: Board, playhead: Int, turn: Int) {
  require board.clues.field.left == 0 and playhead >= 0 and 0 <= turn < board.passes.size
  claim if driven(playhead, turn) < whole {
    rain_line(board, playhead) <= board.passes[turn].strip().left * whole
  }
}

// Nor is it ever on the crop that the player has left standing.
pub proof fn standing_crop_stays_dry(board: Board, playhead: Int) {
  require board.clues.field.left == 0 and 0 <= playhead <= end(board)
  claim board.standing().is_empty() or rain_line(board, playhead) <= board.standing().left * whole
}

// Rain that never came would pass both of those. Between passes, it's just where the tickets say.
pub proof fn rain_keeps_its_pace(board: Board, done: Int) {
  require 0 <= done <= board.passes.size
  claim rain_line(board, done * ticks_per_pass) == done / board.clues.storm.pace * whole
}
