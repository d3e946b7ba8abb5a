// What the page says about a board.
import ./rules/board { Board }

pub fn column_name(column: Int) -> Text { "{Char(u8('A' + column))}" }

// The picture in words, for someone who can't see it.
pub fn standing_crop(board: Board) -> Text {
  standing = board.standing()
  if standing.is_empty() { return "The field is bare." }

  amounts = standing.cells().map(cell => board.clues.printed.at(cell).map(n => "{n}") else "smudge")
  var rows = List<Text>()
  for row in amounts.chunks(standing.width()) { rows.push(row.join(" ")) }

  "Standing from {column_name(standing.left)}{standing.top + 1}, row by row: {rows.join("; ")}."
}
