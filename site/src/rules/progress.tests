test "only a solved field wins a ribbon, and a worse one doesn't replace it" {
  var kept = Progress {}
  (silver, bronze) = (Attempt { ribbon: :silver }, Attempt { ribbon: :bronze })
  expect kept.record("1", Attempt {}, Attempt {}, false)
  expect not kept.ribbons.has("1")
  expect kept.record("1", Attempt {}, silver, true)
  expect kept.record("1", silver, bronze, true)
  expect kept.ribbons["1"] == :silver
}
