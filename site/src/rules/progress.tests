import ./samples { clues_of, sample_clues }

test "a damaged save is kept only as far as it follows the rules" {
  saved = Attempt { edges: ["east", each("up", "north"), "west"], pencil: [each(-1, 10), 4] }
  resumed = saved.resume(sample_clues())
  expect Attempt.of(resumed, :gold) == Attempt { edges: ["east"], pencil: [0] }
}

test "only a solved field wins a ribbon, and a worse one doesn't replace it" {
  var kept = Progress {}
  (silver, bronze) = (Attempt { ribbon: :silver }, Attempt { ribbon: :bronze })
  expect kept.record("1", Attempt {}, Attempt {}, false)
  expect not kept.ribbons.has("1")
  expect kept.record("1", Attempt {}, silver, true)
  expect kept.record("1", silver, bronze, true)
  expect kept.ribbons["1"] == :silver
}

test "a save with strips to spare, or too few digits, gives what it has" {
  saved = Attempt { edges: ["west", "west", "west", "west"], pencil: [7] }
  resumed = saved.resume(clues_of("1?3 ?56", [none, none, none]))
  expect Attempt.of(resumed, :gold) == Attempt { edges: ["west", "west", "west"], pencil: [7, 0] }
}
