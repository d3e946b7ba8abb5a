import ./samples { clues_of }

test "the rain moves once the combine is through, and crosses the field after the harvest" {
  var board = Board(clues_of("123 456", [none, none, none], pace: 2))
  expect board.cut(:east) is none and board.cut(:west) is none
  expect [900, 1000, 1400, 1800, 2000].map(tick => driven(tick, 1)) == [0, 0, 500, 1000, 1000]
  expect [900, 1800, 1900, 2000].map(tick => rain_line(board, tick)) == [0, 0, 500, 1000]
  expect end(board) == 2000

  expect board.cut(:west) is none
  expect rain_line(board, end(board)) == 3000
}
