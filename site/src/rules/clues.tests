import ./samples { answer_of, clues_of }

fn sample(pace: Int = 2) -> Clues { clues_of("12? 456", [9, none, 2, 5], pace: pace) }

fn true_answer() -> Answer { answer_of("123 456", [:east, :west, :north, :west]) }

test "the true harvest is accepted" {
  expect sample().accept(true_answer())
  expect sample().smudges() == [Cell { row: 0, column: 2 }]
}

test "a yield that's wrong, missing or changed from the print is refused" {
  rows = each("124 456", "12? 456", "223 456")
  expect not sample().accept(answer_of(rows, [:east, :west, :north, :west]))
}

test "a strip that doesn't weigh its load is refused" {
  expect not sample().accept(answer_of("123 456", [:east, :west, :south, :west]))
}

test "a harvest that the storm catches is refused" {
  expect not sample(pace: 1).accept(true_answer())
}

test "the last ticket has to be the one that clears the field" {
  blank = clues_of("123 456", [none, none, none])
  expect blank.accept(answer_of("123 456", [:west, :west, :west]))
  expect not blank.accept(answer_of("123 456", [:north, :north]))
  expect not blank.accept(answer_of("123 456", [:west, :west, :north]))
}

test "a strip can't be cut twice" {
  var answer = answer_of("12 34", [:west, :west])
  answer.passes.insert(0, answer.passes[0])
  expect not clues_of("12 34", [none, none, none]).accept(answer)
}
