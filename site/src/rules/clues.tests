import ./samples { answer_of, clues_of, sample_answer, sample_clues }

fn true_answer() -> Answer { answer_of("123 456", sample_answer) }

test "the true harvest is accepted" {
  expect sample_clues().accept(true_answer())
  expect sample_clues().smudges() == [Cell { row: 0, column: 2 }]
}

test "a yield that's wrong, missing or changed from the print is refused" {
  rows = each("124 456", "12? 456", "223 456")
  expect not sample_clues().accept(answer_of(rows, sample_answer))
}

test "a strip that doesn't weigh its load is refused" {
  expect not sample_clues().accept(answer_of("123 456", [:east, :west, :south, :west]))
}

test "a harvest that the storm catches is refused" {
  expect not sample_clues(pace: 1).accept(true_answer())
}

test "the last ticket has to be the one that clears the field" {
  blank = clues_of("123 456", [none, none, none])
  expect blank.accept(answer_of("123 456", [:west, :west, :west]))
  expect not blank.accept(answer_of("123 456", [:north, :north]))
  expect not blank.accept(answer_of("123 456", [:west, :west, :north]))
}

test "a strip can't be cut twice" {
  var answer = answer_of("12 34", [:west, :west])
  answer.passes.insert(0, answer.passes[0])
  expect not clues_of("12 34", [none, none, none]).accept(answer)
}
