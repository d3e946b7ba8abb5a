import ./plot { Cell }
import ./samples { answer_of, clues_of }

const small = Recipe { rows: 3, columns: 4, pace: 2, smudges: 2, sowings: 9, drafts: 1 }

// This model shares nothing with the solver or with Plot's edges. It peels lists of cells.
fn count_harvests(clues: Clues, yields: Map<Cell, Int>, standing: [Cell], turn: Int) -> Int {
  if standing.is_empty() or turn == clues.loads.size {
    return if standing.is_empty() and turn == clues.loads.size { 1 } else { 0 }
  }

  if standing.any(cell => (cell.column + 1) * clues.storm.pace <= turn) { return 0 }

  (first, last) = (standing[0], standing[standing.size - 1])
  strips = Set.of([
    standing.filter(cell => cell.row == first.row),
    standing.filter(cell => cell.row == last.row),
    standing.filter(cell => cell.column == first.column),
    standing.filter(cell => cell.column == last.column),
  ])
  var count = 0
  for strip in strips {
    if clues.loads[turn] is some(load) and strip.sum(cell => yields[cell]) != load { continue }
    count += count_harvests(clues, yields, standing.filter(cell => not strip.has(cell)), turn + 1)
  }

  count
}

// Tries every digit in every smudge.
fn count_answers(clues: Clues, take yields: Map<Cell, Int>) -> Int {
  cells = clues.field.cells()
  gap = cells.first_where(cell => not yields.has(cell))
    else return count_harvests(clues, yields, cells, 0)
  var count = 0
  for digit in 1..=9 {
    yields[gap] = digit
    count += count_answers(clues, yields)
  }

  count
}

fn answers_to(clues: Clues) -> Int {
  var printed = Map<Cell, Int>()
  for cell, amount in clues.printed.yields { printed[cell] = amount }
  count_answers(clues, printed)
}

test "brute force finds one answer, and more if any weight is hidden" {
  clues = set_puzzle(small, each(0..25)).clues
  expect clues.smudges().size == 2
  expect answers_to(clues) == 1
  for turn, load in clues.loads {
    var fewer = copy clues
    fewer.loads[turn] = none
    expect load is none or answers_to(fewer) > 1
  }
}

// In this field, the north and west edges both weigh 6.
fn revealed(edges: [Edge], pace: Int = 99) -> List<Int?>? {
  var clues = clues_of("123 548", List.filled(edges.size, none), pace: pace)
  if separate_edges(edit clues, answer_of("123 548", edges)) { clues.loads } else { none }
}

test "a pass that two edges could explain gets its weight" {
  expect revealed([:south, :north]) == [17, none]
}

test "a pass gets no weight if a later one or the storm settles it" {
  expect revealed([:north, :east, :north]) == [none, 8, none]
  expect revealed([:west, :west, :west], pace: 1) == [none, none, none]
}

test "the setter gives up on a tie that no weight can break" {
  // West, north, north weighs 6, 5 and 12 as well.
  expect revealed([:north, :west, :north]) is none
}

test "a seed decides its puzzle" {
  expect set_puzzle(small, 7) == set_puzzle(small, 7)
  expect set_puzzle(small, 7) != set_puzzle(small, 8)
}
