// These tests are about the page as a whole. The others are in files named for their subjects.
import test_tabs { css }
import ./helpers { cut, marks, message, open, strips, won_message }
import ./rules/plot { Edge }

with test_tabs

test "README.md's example wins gold on field 4" {
  tab = open("/?field=4")
  expect tab.name_of(css("canvas"))
    == "Standing from A1, row by row: 9 8 7 5; 2 2 7 smudge; 7 5 5 1; 9 7 9 4."
  expect tab.texts(css(".load")) == ["29", "14", "?", "16", "7", "?"]
  expect tab.texts(css("li:nth-child(3) .rain")) == ["Rain reaches column A"]
  for key in ["up", "right", "9"] { tab.press(key) }
  expect tab.texts(css("li:nth-child(2) .tally")) == ["= 14 ✓"]
  for key in ["left", "down", "left", "left"] { tab.press(key) }
  expect strips(tab) == ["A1–D1", "D2–D4", "A2–A4", "B4–C4", "B2–B3", "C2–C3"]
  expect message(tab) == won_message
    and tab.texts(css(".award")) == ["Gold, for never a wrong turn"]
}

test "the two false trails in README.md's example get stuck at ticket 4" {
  tab = open("/?field=4")
  (first, second) = each((Edge.south, Edge.east), (Edge.north, Edge.north))
  cut(tab, [first, second, :west])
  expect message(tab) == "No edge fits pass 4, so an earlier strip is wrong. Take one back."

  // A ticket is only marked if there was no other way on.
  expect marks(tab) == if first == :south { [1, 2, 3].list() } else { [2, 3].list() }
}

test "no run of clicks, keys and reloads makes the page panic" {
  set_time_limit(2m)
  tab = open("/?field=7")
  tab.run_random_steps(60)
}
