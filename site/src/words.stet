// What the page says about a board, a move, a link or a save.
import ./rules/board { Board }
import ./rules/farm { SeasonField }
import ./rules/grid { greatest_yield, least_yield }
import ./rules/hints { Hint }
import ./rules/mending { Loss }
import ./rules/plot { Cell, Edge, Plot }
import ./rules/progress { Ribbon }
import ./rules/solver { Objection }
import ./rules/trails { DeadEnds }

pub const how_to_cut = "To cut a strip, drag along an outer row or column of the wheat."
pub const no_smudge_chosen = "Choose a smudge first."
pub const move_dropped = "This field has moved on in another tab, so here it is as it stands now."

// What has to be said as a field opens, if anything.
pub fn on_opening(is_link_bad: Bool, loss: Loss?) -> Text? {
  var said = List<Text>()
  if is_link_bad {
    said.push("That link names no field, so here is one from the season.")
  }

  if loss is some(lost) { said.push(apology(lost)) }

  if said.is_empty() { none } else { said.join(" ") }
}

table apology(loss: Loss) -> Str {
  :whole => "Your saved work couldn't be read, so every field starts afresh."
  :part  => "Some saved work couldn't be read. The rest has been kept."
}

pub fn column_name(column: Int) -> Text { "{Char(u8('A' + column))}" }

pub fn cell_name(cell: Cell) -> Text { "{column_name(cell.column)}{cell.row + 1}" }

pub fn strip_name(strip: Plot) -> Text {
  first = cell_name(Cell { row: strip.top, column: strip.left })
  last = cell_name(Cell { row: strip.bottom - 1, column: strip.right - 1 })
  if first == last { first } else { "{first}–{last}" }
}

// The printed yields along an edge, added up, with a question mark for each smudge.
pub fn edge_total(board: Board, edge: Edge) -> Text {
  cells = board.standing().pass_along(edge).strip().cells()
  (total, gaps) = (board.clues.printed.total(cells), board.clues.printed.gaps(cells))
  marks = "?".repeat(gaps)
  if gaps == 0 { "{total}" } else if total == 0 { marks } else { "{total}+{marks}" }
}

// What to do next.
pub fn advice(board: Board, dead_ends: DeadEnds) -> Text {
  turn = board.passes.size
  if board.is_solved() { return "The harvest is in, just ahead of the rain." }
  for earlier in 0..turn {
    if board.tally(earlier) is :disagrees(total) and board.clues.loads[earlier] is some(weight) {
      return "Strip {earlier + 1} now adds up to {total}, but its ticket says {weight}."
    }
  }

  if board.is_cleared() {
    blanks = board.unsettled_smudges().map(cell_name).join(", ")
    return "Every strip is drawn. Now restore the yield at {blanks}."
  }

  if board.is_stuck() {
    return "No edge fits pass {turn + 1}, so an earlier strip is wrong. Take one back."
  }

  if dead_ends.patches.has(board.standing()) {
    return "Every edge here is refused or crossed out, so an earlier strip is wrong."
  }

  if board.clues.storm.catches(board.standing(), turn + 1) { return rain_warning(board) }

  match board.clues.loads[turn] {
    some(load) => "Pass {turn + 1} brought in {load}. Which edge was it?"
    none => "The weight of pass {turn + 1} is washed out. Which edge lets the rest work out?"
  }
}

fn rain_warning(board: Board) -> Text {
  "The rain reaches column {column_name(board.standing().left)} after this pass, so all of it has to go now."
}

// Why an edge can't be the next pass.
pub fn refusal(board: Board, edge: Edge, objection: Objection) -> Text {
  turn = board.passes.size
  match objection {
    :rain => "Not the {edge.name} edge. {rain_warning(board)}"
    :weight => {
      load = board.clues.loads[turn] else panic("only a known weight can be objected to")
      "The {edge.name} edge weighs {edge_weight(board, edge)}, but ticket {turn + 1} says {load}."
    }
    :too_soon => {
      spare = board.clues.loads.size - turn - 1
      "That would clear the field with {spare.with_noun("ticket", "tickets")} left over."
    }
    :too_late => "This is the last ticket, so its pass has to take all that's left."
    :dead_end => {
      patch = board.standing().pass_along(edge).rest()
      "The {edge.name} edge leaves {strip_name(patch)}, a dead end: {why_dead(board, turn, patch)}."
    }
  }
}

// Why the patch that this turn's strip leaves is a dead end.
fn why_dead(board: Board, turn: Int, patch: Plot) -> Text {
  "every way on fails by ticket {trails.fails_by(board.clues, turn + 1, patch)}"
}

fn edge_weight(board: Board, edge: Edge) -> Text {
  cells = board.standing().pass_along(edge).strip().cells()
  (total, gaps) = (board.clues.printed.total(cells), board.clues.printed.gaps(cells))
  if gaps == 0 {
    "{total}"
  } else {
    "{total + gaps * least_yield} to {total + gaps * greatest_yield}"
  }
}

// What a hint is about to do to this board.
pub fn hint_given(board: Board, hint: Hint) -> Text {
  match hint {
    :rewind(count) => "Pass {count + 1} was the first wrong turn: "
      + "{why_dead(board, count, board.passes[count].rest())}."
    :cut(edge) => "Pass {board.passes.size + 1} took the {edge.name} edge."
    :pencil(cell, amount) => "{cell_name(cell)} has to be {amount} to make up its strip's load."
  }
}

pub table award(ribbon: Ribbon) -> Str {
  :gold   => "Gold, for never a wrong turn"
  :silver => "Silver, for needing no hints"
  :bronze => "Bronze, with a little help"
}

pub fn lesson(field: SeasonField) -> Text? {
  match field {
    :paddock => "Combines cleared this field one edge at a time, and each load was weighed. "
      + "Find the edge that adds up to the ticket, and drag along it or press its button."
    :puddle => "Rain has washed out the first weight. Look at the next ticket: "
      + "which cut would leave an edge that weighs that much?"
    :squall => "This storm moves every two passes. A column has to be gone before "
      + "the rain reaches it, and that's a clue as good as any weight."
    :thumb => "A smudge hides a yield from 1 to 9. Once you've cut its strip, "
      + "the ticket tells you what it must have been."
    else => none
  }
}

// The picture in words, for someone who can't see it.
pub fn standing_crop(board: Board) -> Text {
  standing = board.standing()
  if standing.is_empty() { return "The field is bare." }

  amounts = standing.cells().map(cell => board.clues.printed.at(cell).map(n => "{n}") else "smudge")
  var rows = List<Text>()
  for row in amounts.chunks(standing.width()) { rows.push(row.join(" ")) }

  "Standing from {column_name(standing.left)}{standing.top + 1}, row by row: {rows.join("; ")}."
}
