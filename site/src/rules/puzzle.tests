import ./plot { Edge }
import ./samples { answer_of, clues_of }

// The north and west edges both weigh 6.
const tied = "123 548"

test "two edges that explain a pass alike make no puzzle" {
  answer = answer_of(tied, [:north, :west, :north])
  expect Puzzle.of(clues_of(tied, [6, 5, 12]), answer) is none
}

test "a later weight can separate two edges" {
  answer = answer_of(tied, [:north, :east, :north])
  expect Puzzle.of(clues_of(tied, [6, none, none]), answer) is none
  expect Puzzle.of(clues_of(tied, [6, none, 9]), answer) is not none
}

test "the storm can separate two edges" {
  answer = answer_of(tied, [:west, :west, :west])
  expect Puzzle.of(clues_of(tied, [none, none, none]), answer) is none
  expect Puzzle.of(clues_of(tied, [none, none, none], pace: 1), answer) is not none
}

test "a smudge needs a weight to itself" {
  answer = answer_of(tied, [:south, :north])
  expect Puzzle.of(clues_of("123 5?8", [17, none]), answer) is not none
  expect Puzzle.of(clues_of("1?3 548", [17, none]), answer) is none
  expect Puzzle.of(clues_of("123 5??", [17, none]), answer) is none
}

fn needs_storm(loads: List<Int?>, edges: [Edge]) -> Bool {
  made = Puzzle.of(clues_of(tied, loads, pace: 1), answer_of(tied, edges))
  (made else panic("that has one answer")).needs_storm()
}

test "a puzzle doesn't need a storm that only rules out what the weights do" {
  expect needs_storm([none, none, none], [:west, :west, :west])
  expect needs_storm([6, none, none], [:west, :west, :west])
  expect not needs_storm([none, none, 11], [:west, :west, :west])
}
