import ./samples { board_after, board_of, clues_of, sample_answer, sample_clues }

fn left_by(edges: [Edge]) -> Plot { board_after(edges).standing() }

fn dead_ends_of(reached: List<Plot>, hinted: List<Plot> = []) -> DeadEnds {
  Trails { reached, hinted }.dead_ends(sample_clues())
}

test "a patch is a dead end once it and every way on have been reached, in any order" {
  (first, second) = (left_by([:north]), left_by([:north, :west]))
  expect dead_ends_of([first]).patches.is_empty()
  expect dead_ends_of([second]).patches == Set.of([second])
  expect dead_ends_of([first, second]).patches == Set.of([first, second])
  expect dead_ends_of([second, first]).patches == Set.of([first, second])
}

test "a hinted patch is a dead end unexplored, and settles the one before it if that's reached" {
  (first, second) = (left_by([:north]), left_by([:north, :west]))
  expect dead_ends_of([], hinted: [first]).patches == Set.of([first])
  expect dead_ends_of([first], hinted: [second]).patches == Set.of([first, second])
}

test "a bare field is no dead end, and nor is a plot outside the field" {
  won = board_after(sample_answer)
  huge = Plot { top: Int.min_value(), left: 0, bottom: Int.max_value(), right: 3 }
  beside = Plot { top: 0, left: 3, bottom: 1, right: 5 }
  expect dead_ends_of(won.passes.map(pass => pass.rest()) + [huge, beside]).patches.is_empty()
}

test "the strips into a dead end are marked, and the edge into it is crossed" {
  lost = board_after([:north, :west])
  known = dead_ends_of(lost.passes.map(pass => pass.rest()))
  expect [0, 1, 2].map(turn => known.marks(lost, turn)) == [true, true, false]
  expect known.fork(lost) == 0 and known.fork(board_after([:east])) is none
  expect Edge.all.filter(edge => known.crosses(board_after([]), edge)) == [:north]
}

test "an edge that's refused anyway isn't crossed" {
  south = board_after([]).standing().pass_along(:south).rest()
  expect not dead_ends_of([], hinted: [south]).crosses(board_after([]), :south)
}

test "a dead end fails by the ticket that stops its longest trail" {
  clues = sample_clues()
  expect fails_by(clues, 1, left_by([:north])) == 3
  expect fails_by(clues, 2, left_by([:north, :west])) == 3

  // From A1–B3, only south gets past ticket 3.
  forked = clues_of("119 229 449", [27, none, 3, 99, 99])
  expect fails_by(forked, 1, board_of(forked, [:east]).standing()) == 4
}
