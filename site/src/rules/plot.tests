const field = Plot { top: 0, left: 0, bottom: 2, right: 3 }

test "a strip is a whole edge of what's standing" {
  first = field.pass_along(:east)
  expect first.strip().cells() == [Cell { row: 0, column: 2 }, Cell { row: 1, column: 2 }]

  second = first.rest().pass_along(:south)
  expect second.strip().cells() == [Cell { row: 1, column: 0 }, Cell { row: 1, column: 1 }]
  expect second.rest() == Plot { top: 0, left: 0, bottom: 1, right: 2 }
}

test "two edges have one name just when they're the same strip" {
  plot = Plot { top: 0, left: 0, bottom: each(1..4), right: each(1..4) }
  for one in Edge.all {
    for other in Edge.all {
      (a, b) = (plot.pass_along(one), plot.pass_along(other))
      expect (a.edge == b.edge) == (a.strip() == b.strip())
    }
  }
}

test "a pass can't start from crop that has already gone" {
  north = field.pass_along(:north)
  expect field.is_shaved_by([north, north.rest().pass_along(:west)])
  expect not field.is_shaved_by([north, field.pass_along(:west)])
}
