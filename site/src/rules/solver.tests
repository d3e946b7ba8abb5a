import ./samples { clues_of }

fn objections(clues: Clues) -> List<Objection?> {
  Edge.all.map(edge => objection(clues, 0, clues.field.pass_along(edge)))
}

test "a smudge stands for 1 to 9" {
  load = each(3, 4, 12, 13)
  north = objections(clues_of("12? 456", [load, none]))[0]
  expect north == if load == 3 or load == 13 { some(Objection.weight) } else { none }
}

test "only the west edge will do when the rain is one pass away" {
  expect objections(clues_of("12 34", [none, none], pace: 1)) == [:rain, :rain, :rain, none]
}

test "the tickets and the crop run out together" {
  expect objections(clues_of("12", [none, none])) == [:too_soon, none, :too_soon, none]
  expect objections(clues_of("12", [none])) == [none, :too_late, none, :too_late]
}

test "a rival begins with another edge, and goes on to the end" {
  clues = clues_of("123 548", [6, 5, 12])
  found = rival(clues, 0, clues.field.pass_along(:north)) else []
  expect found.map(pass => pass.edge) == [:west, :north, :north]
}
