import ./samples { board_after, smudge }

test "a field is solved once the strips are drawn and the smudge is right" {
  var board = board_after([:east, :west, :north, :south])
  expect board.is_cleared() and not board.is_solved()
  expect board.tally(0) == :incomplete and board.tally(1) == :agrees(5)

  board.pencil(smudge, 4)
  expect board.tally(0) == :disagrees(10) and not board.is_solved()

  board.pencil(smudge, 3)
  expect board.tally(0) == :agrees(9) and board.is_solved()
}

test "a strip that can't be next is refused, with the reason" {
  var board = board_after([])
  expect board.cut(:south) == :weight
  expect board.cut(:east) is none
  expect board.cut(:north) == :rain
  expect board.passes.size == 1 and board.tally(1) == :uncut
}

test "a false trail ends with no edge to take" {
  expect not board_after([:north]).is_stuck()
  expect board_after([:north, :west]).is_stuck()
}

test "rewinding rubs out only the yields in the strips that grow back" {
  var board = board_after([:east, :west])
  board.pencil(smudge, 3)
  board.rewind(1)
  expect board.yields.at(smudge) == 3
  board.rewind(0)
  expect board == board_after([])
}

test "a printed yield can't be changed, and nothing can be written outside the field" {
  var board = board_after([])
  board.pencil(Cell { row: each(0, 2), column: 0 }, 9)
  expect board == board_after([])
}
