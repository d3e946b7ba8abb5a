import ./rules/farm { Field }
import ./rules/game { Game }
import ./rules/grid { Yield }
import ./rules/progress { Attempt }
import ./rules/samples { board_after, board_of, clues_of, smudge }

// What the page says when this edge is pressed, unless it's cut.
fn refusal_of(take board: Board, edge: Edge) -> Text? {
  objection = try board.cut(edge)
  refusal(board, edge, objection)
}

test "an edge's button adds up the printed yields, with a question mark for each smudge" {
  var board = board_of(clues_of("46? ?3? ?81", [none, none, none]), [])
  board.pencil(Cell { row: 0, column: 2 }, each(none, some(Yield(5))))
  expect Edge.all.map(edge => edge_total(board, edge)) == ["10+?", "1+??", "9+?", "4+??"]
  expect board.cut(:north) is none
  expect Edge.all.map(edge => edge_total(board, edge)) == ["3+??", "1+?", "9+?", "??"]
}

test "a refusal's range runs from all the smudges being 1 to all being 9" {
  board = board_of(clues_of("46? ?3? ?81", [30, none, none]), [])
  expect refusal_of(board, :north) == "The north edge weighs 11 to 19, but ticket 1 says 30."
  expect refusal_of(board, :west) == "The west edge weighs 6 to 22, but ticket 1 says 30."
}

fn first_refusal(rows: Str, load: Int, edge: Edge) -> Text? {
  refusal_of(board_of(clues_of(rows, [load, none, none]), []), edge)
}

// A player would be misled by a range that had the ticket's weight in it, or left out a fair one.
test "the range that a refusal gives is just the weights that are let by" {
  (rows, edge) = (each("46? ?3? ?81", "?9? 111 9?9"), Edge.all[each(0..4)])
  fair = List.filled_by(40, load => load).filter(load => first_refusal(rows, load, edge) is none)
  expect first_refusal(rows, 40, edge)
    == "The {edge.name} edge weighs {fair[0]} to {fair[fair.size - 1]}, but ticket 1 says 40."
}

test "a refusal for the rain names the column, and one for the wrong length counts the tickets" {
  storm = board_of(clues_of("123 456", [none, none, none], pace: 1), [:west])
  expect refusal_of(storm, :east)
    == "Not the east edge. The rain reaches column B after this pass, so all of it has to go now."

  row = board_of(clues_of("123 456", [none, none, none, none]), [:north])
  expect refusal_of(row, :south) == "That would clear the field with 2 tickets left over."

  last = board_of(clues_of("123 456", [none, none]), [:north])
  expect refusal_of(last, :west)
    == "This is the last ticket, so its pass has to take all that's left."
}

fn advice_after(edges: [Edge], digit: Yield?) -> Text {
  var board = board_after(edges, pace: 3)
  board.pencil(smudge, digit)
  advice(board, DeadEnds {})
}

test advice_after {
  [], none                             => "Pass 1 brought in 9. Which edge was it?"
  [:east], 3                           => "The weight of pass 2 is washed out. Which edge lets the rest work out?"
  [:east], 4                           => "Strip 1 now adds up to 10, but its ticket says 9."
  [:east, :west], 3                    => "Pass 3 brought in 2. Which edge was it?"
  [:north, :west], none                => "No edge fits pass 3, so an earlier strip is wrong. Take one back."
  [:east, :west, :north, :south], none => "Every strip is drawn. Now restore the yield at C1."
  [:east, :west, :north, :south], 3    => "The harvest is in, just ahead of the rain."
}

test "the advice warns of the rain on the last pass that a column is dry" {
  board = board_of(clues_of("123 456", [none, none, none], pace: 2), [:east])
  expect advice(board, DeadEnds {})
    == "The rain reaches column A after this pass, so all of it has to go now."
}

test "a hint counts passes from 1, and names a cell by its column and then its row" {
  lost = board_after([:north])
  expect hint_given(lost, :rewind(0))
    == "Pass 1 was the first wrong turn: every way on fails by ticket 3."

  board = board_after([:east])
  expect hint_given(board, :cut(:west)) == "Pass 2 took the west edge."
  expect hint_given(board, :pencil(smudge, 3)) == "C1 has to be 3 to make up its strip's load."
}

test "the picture's words, and a strip's name, keep rows and columns apart" {
  board = board_of(clues_of("12?7 4568 9131", [none, none, none, none]), [:west, :south])
  expect standing_crop(board) == "Standing from B1, row by row: 2 smudge 7; 5 6 8."
  expect board.passes.map(pass => strip_name(pass.strip())) == ["A1–A3", "B3–D3"]
  expect strip_name(Plot { top: 1, left: 2, bottom: 2, right: 3 }) == "C2"
}

test "a dead end's refusal names the patch, and the ticket that stops its longest trail" {
  board = board_after([])
  expect refusal(board, :north, :dead_end)
    == "The north edge leaves A2–C2, a dead end: every way on fails by ticket 3."
}

fn advice_in_dead_end(board: Board) -> Text {
  advice(board, DeadEnds { patches: Set.of([board.standing()]) })
}

test "a dead end takes the place of the prompt and the rain warning, and of nothing else" {
  pace = each(2, 3)
  var board = board_after([:north], pace: pace)
  expect advice_in_dead_end(board)
    == "Every edge here is refused or crossed out, so an earlier strip is wrong."
  expect advice_in_dead_end(board_after([:north, :west], pace: pace))
    == "No edge fits pass 3, so an earlier strip is wrong. Take one back."
  board.pencil(smudge, 1)
  expect advice_in_dead_end(board) == "Strip 1 now adds up to 4, but its ticket says 9."
}

test "a save that lists every patch doesn't change the advice along the answer" {
  puzzle = Field.season(SeasonField.all[each(0..12)]).puzzle()
  patches = List.filled_by(4096, code => [code % 8, code / 8 % 8, code / 64 % 8, code / 512].list())
  (reached, hinted) = each((patches, patches[..0].list()), (patches, patches))
  var game = Game(puzzle, attempt: Attempt { reached, hinted })
  for pass in puzzle.answer.passes {
    said = advice(game.board, game.dead_ends())
    expect said == advice(game.board, DeadEnds {}) and not said.contains("earlier strip is wrong")
    expect game.cut(pass.edge) is none
  }
}

test on_opening {
  false, none   => none
  false, :part  => "Some saved work couldn't be read. The rest has been kept."
  false, :whole => "Your saved work couldn't be read, so every field starts afresh."
  true, none    => "That link names no field, so here is one from the season."
  true, :part   => "That link names no field, so here is one from the season. Some saved work couldn't be read. The rest has been kept."
}
