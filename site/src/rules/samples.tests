// Small fields that were worked out by hand, for the tests to share.
import ./board { Board }
import ./clues { Answer, Clues }
import ./grid { Grid, Yield }
import ./plot { Cell, Edge, Pass, Plot }
import ./storm { Storm }

// Reads rows such as "12? 456", where a question mark is a smudge.
pub fn grid_of(rows: Str) -> Grid {
  var made = Grid {}
  for row, digits in rows.split(' ').list() {
    for column, digit in digits.bytes {
      if digit != '?' { made.yields[Cell { row, column }] = Yield(digit - '0') }
    }
  }

  made
}

pub fn clues_of(rows: Str, loads: List<Int?>, pace: Int = 99) -> Clues {
  lines = rows.split(' ').list()
  field = Plot { top: 0, left: 0, bottom: lines.size, right: lines[0].size }
  Clues { field, printed: grid_of(rows), loads, storm: Storm { pace } }
}

pub fn passes_of(field: Plot, edges: [Edge]) -> List<Pass> {
  var passes = List<Pass>()
  for edge in edges {
    passes.push(field.after(passes, passes.size).pass_along(edge))
  }

  passes
}

pub fn answer_of(rows: Str, edges: [Edge]) -> Answer {
  Answer { passes: passes_of(clues_of(rows, []).field, edges), yields: grid_of(rows) }
}

// All that a player is told, as in "12? 456 | 9 ? 2 5 | every 2".
pub fn sketch(clues: Clues) -> Text {
  var rows = List<Text>()
  for row in 0..clues.field.bottom {
    amounts = List.filled_by(clues.field.right, column => clues.printed.at(Cell { row, column }))
    rows.push(amounts.map(amount => amount.map(n => "{n}") else "?").join(""))
  }

  loads = clues.loads.map(load => load.map(n => "{n}") else "?")
  "{rows.join(" ")} | {loads.join(" ")} | every {clues.storm.pace}"
}

// A board on which these edges have been cut, none of which may be refused.
pub fn board_of(clues: Clues, edges: [Edge]) -> Board {
  var board = Board(clues)
  for edge in edges { expect board.cut(edge) is none }

  board
}

// The sample that most tests use. Its answer is `sample_answer`, with a 3 on the smudge. North fits
// the first ticket too, and then only west can follow, which leaves B2 and C2 with no edge that
// weighs 2.
pub fn sample_clues(pace: Int = 2) -> Clues { clues_of("12? 456", [9, none, 2, 5], pace: pace) }

pub const sample_answer: List<Edge> = [:east, :west, :north, :west]
pub const smudge = Cell { row: 0, column: 2 }

// The sample's board once these edges have been cut.
pub fn board_after(edges: [Edge], pace: Int = 2) -> Board {
  board_of(sample_clues(pace: pace), edges)
}
