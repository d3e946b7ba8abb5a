import time { Date }
import ./farm { Acreage, Field, Place, SeasonField }
import ./plot { Cell }
import ./samples { answer_of, clues_of }

const small = Recipe { rows: 3, columns: 4, pace: 2, smudges: 2, sowings: 9, drafts: 1 }

// This model shares nothing with the solver or with Plot's edges. It peels lists of cells.
fn count_harvests(clues: Clues, yields: Map<Cell, Int>, standing: [Cell], turn: Int) -> Int {
  if standing.is_empty() or turn == clues.loads.size {
    return if standing.is_empty() and turn == clues.loads.size { 1 } else { 0 }
  }

  if standing.any(cell => (cell.column + 1) * clues.storm.pace <= turn) { return 0 }

  (first, last) = (standing[0], standing[standing.size - 1])
  strips = Set.of([
    standing.filter(cell => cell.row == first.row),
    standing.filter(cell => cell.row == last.row),
    standing.filter(cell => cell.column == first.column),
    standing.filter(cell => cell.column == last.column),
  ])
  var count = 0
  for strip in strips {
    if clues.loads[turn] is some(load) and strip.sum(cell => yields[cell]) != load { continue }
    count += count_harvests(clues, yields, standing.filter(cell => not strip.has(cell)), turn + 1)
  }

  count
}

// Tries every digit in every smudge.
fn count_answers(clues: Clues, take yields: Map<Cell, Int>) -> Int {
  cells = clues.field.cells()
  gap = cells.first_where(cell => not yields.has(cell))
    else return count_harvests(clues, yields, cells, 0)
  var count = 0
  for digit in 1..=9 {
    yields[gap] = digit
    count += count_answers(clues, yields)
  }

  count
}

fn answers_to(clues: Clues) -> Int {
  var printed = Map<Cell, Int>()
  for cell, amount in clues.printed.yields { printed[cell] = amount }
  count_answers(clues, printed)
}

test "brute force finds one answer, and more if any weight is hidden" {
  clues = set_puzzle(small, each(0..25)).clues
  expect clues.smudges().size == 2
  expect answers_to(clues) == 1
  for turn, load in clues.loads {
    var fewer = copy clues
    fewer.loads[turn] = none
    expect load is none or answers_to(fewer) > 1
  }
}

// Trying every digit in every smudge at once is too slow for seven smudges. Strips share no cell,
// so this model tries the digits strip by strip, and multiplies. It too only peels lists of cells.
fn count_by_strips(clues: Clues, standing: [Cell], turn: Int) -> Int {
  if turn == clues.loads.size {
    return if standing.is_empty() { 1 } else { 0 }
  }

  (first, last) = (standing.first() else return 0, standing[standing.size - 1])
  if (first.column + 1) * clues.storm.pace <= turn { return 0 }

  var count = 0
  for strip in Set.of([
    standing.filter(cell => cell.row == first.row),
    standing.filter(cell => cell.row == last.row),
    standing.filter(cell => cell.column == first.column),
    standing.filter(cell => cell.column == last.column),
  ]) {
    ways = count_fillings(clues, strip, clues.loads[turn])
    if ways == 0 { continue }
    count += ways * count_by_strips(clues, standing.filter(cell => not strip.has(cell)), turn + 1)
  }

  count
}

// In how many ways these cells' smudges can be filled so that they weigh this load.
fn count_fillings(clues: Clues, cells: [Cell], load: Int?) -> Int {
  cell = cells.first() else return if (load else 0) == 0 { 1 } else { 0 }
  var count = 0
  for digit in 1..=9 {
    if (clues.printed.yields.get(cell) else digit) != digit { continue }
    count += count_fillings(clues, cells[1..], load.map(weight => weight - digit))
  }

  count
}

fn answers_by_strips(clues: Clues) -> Int { count_by_strips(clues, clues.field.cells(), 0) }

test "the two brute-force models count alike, however many weights are hidden" {
  var clues = copy set_puzzle(small, each(0..10)).clues
  for turn in 0..clues.loads.size {
    expect answers_by_strips(clues) == answers_to(clues)
    clues.loads[turn] = none
  }
}

fn expect_fair(field: Field) {
  clues = field.puzzle().clues
  expect answers_by_strips(clues) == 1
  for turn, load in clues.loads {
    var fewer = copy clues
    fewer.loads[turn] = none
    expect load is none or answers_by_strips(fewer) > 1
  }
}

test "each field of the season has one answer, and needs every weight that it shows" {
  expect_fair(:season(SeasonField.all[each(0..12)]))
}

test "any linked field has one answer, and needs every weight" (field: Field) { expect_fair(field) }

test "the first twenty fields of each size have one answer, and need every weight" {
  expect_fair(:numbered(Acreage.all[each(0..3)], :plain, Place(each(0..20))))
}

// How many orders of strips would fit if there were no storm. This model never looks at the storm.
fn count_calm_orders(clues: Clues, standing: [Cell], turn: Int) -> Int {
  if turn == clues.loads.size {
    return if standing.is_empty() { 1 } else { 0 }
  }

  (first, last) = (standing.first() else return 0, standing[standing.size - 1])
  var count = 0
  for strip in Set.of([
    standing.filter(cell => cell.row == first.row),
    standing.filter(cell => cell.row == last.row),
    standing.filter(cell => cell.column == first.column),
    standing.filter(cell => cell.column == last.column),
  ]) {
    if count_fillings(clues, strip, clues.loads[turn]) == 0 { continue }
    count += count_calm_orders(clues, standing.filter(cell => not strip.has(cell)), turn + 1)
  }

  count
}

fn calm_orders(clues: Clues) -> Int { count_calm_orders(clues, clues.field.cells(), 0) }

test "a field needs the storm just when brute force finds a second order" (field: Field) {
  made = field.puzzle()
  expect made.needs_storm() == (calm_orders(made.clues) > 1)
}

test "a button's numbered field of any size needs the storm, has one answer, and needs every weight" {
  field = Field.of_size(Acreage.all[each(0..3)], Place(each(0..30)))
  expect calm_orders(field.puzzle().clues) > 1
  expect_fair(field)
}

fn expect_stormy_day(day: Date) {
  field = Field.of_the_day(day)
  expect calm_orders(field.puzzle().clues) > 1
  expect_fair(field)
  plain = Field.daily(day, :plain)
  expect (field == plain) == (calm_orders(plain.puzzle().clues) > 1)
  expect field.title() == "Field of the day, {day}"
}

test "any day's field needs the storm, and is the plain one if that does" (day: Date) {
  expect_stormy_day(day)
}

test "each day of January 2027 has a field that needs the storm" {
  expect_stormy_day(Date.of(2027, 1, each(1..32)) else panic("that's a date"))
}

test "field 1 needs the storm, and field 5 doesn't" {
  (first, fifth) = (Field.season(:paddock).puzzle(), Field.season(:lark).puzzle())
  expect first.needs_storm() and calm_orders(first.clues) > 1
  expect not fifth.needs_storm() and calm_orders(fifth.clues) == 1

  // These strips are A1–D1, D2–D4, A4–C4, A2–A3, B3–C3 and B2–C2.
  other = answer_of("9441 8579 2417 5468", [:north, :east, :south, :west, :south, :north])
  expect first.clues.without_storm().accept(other) and not first.clues.accept(other)
}

// In this field, the north and west edges both weigh 6.
fn revealed(edges: [Edge], pace: Int = 99) -> List<Int?>? {
  var clues = clues_of("123 548", List.filled(edges.size, none), pace: pace)
  if separate_edges(edit clues, answer_of("123 548", edges)) { clues.loads } else { none }
}

test "a pass that two edges could explain gets its weight" {
  expect revealed([:south, :north]) == [17, none]
}

test "a pass gets no weight if a later one or the storm settles it" {
  expect revealed([:north, :east, :north]) == [none, 8, none]
  expect revealed([:west, :west, :west], pace: 1) == [none, none, none]
}

test "the setter gives up on a tie that no weight can break" {
  // West, north, north weighs 6, 5 and 12 as well.
  expect revealed([:north, :west, :north]) is none
}

test "a seed decides its puzzle" {
  expect set_puzzle(small, 7) == set_puzzle(small, 7)
  expect set_puzzle(small, 7) != set_puzzle(small, 8)
}
