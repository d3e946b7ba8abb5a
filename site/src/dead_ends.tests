// These tests follow false trails, and read back what the page remembers of them.
import test_tabs { css, wait }
import ./helpers { answer_to_2, crosses, cut, marks, message, open, pick_from_season, strips }
import ./rules/plot { Edge }

with test_tabs

test "a patch is settled by what another route found" {
  tab = open("/?field=6")
  cut(tab, [:south, :north])
  tab.click("Start over")
  cut(tab, [:west, :north, :south])
  tab.click("Start over")
  cut(tab, [:south])
  expect crosses(tab) == [:north]
  cut(tab, [:north])
  expect message(tab) == "The north edge leaves A2–E4, a dead end: every way on fails by ticket 4."
}

test "a hint's dead end is crossed unexplored, through a reload and a visit to another field" {
  tab = open("/?field=6")
  cut(tab, [:west])
  tab.click("Hint")
  expect strips(tab).is_empty() and crosses(tab) == [:west]
  expect message(tab) == "Pass 1 was the first wrong turn: every way on fails by ticket 5."
  tab.reload()
  expect crosses(tab) == [:west]
  pick_from_season(tab, "Lark Rise")
  expect crosses(tab).is_empty()
  tab.back()
  expect crosses(tab) == [:west]
}

test "an edge that the clues refuse gets no cross, and keeps its message" {
  tab = open("/?field=6")
  cut(tab, [:south, :west, :west, :north])
  expect marks(tab) == [3, 4]
  tab.click("Start over")
  cut(tab, [:west, :north, :west])
  expect crosses(tab).is_empty()
  cut(tab, [:south])
  expect message(tab) == "The south edge weighs 14, but ticket 4 says 17."
}

test "a mark shows on a phone, and comes and goes apart from a wrong total" {
  tab = open("/?field=4")
  tab.resize(390, 800)
  cut(tab, [:north, :north])
  tab.press("1")
  expect marks(tab).is_empty() and tab.texts(css(".wrong .turn")) == ["2"]
  cut(tab, [:west])
  expect marks(tab) == [2, 3] and tab.texts(css(".wrong .turn")) == ["2"]
  tab.press("3")
  expect marks(tab) == [2, 3] and tab.count(css(".wrong")) == 0
}

test "F leaves a dead end crossed and costs the gold, and Play again forgets it" {
  tab = open("/?field=2")
  cut(tab, [:north])
  expect marks(tab) == [1]
  expect message(tab) == "No edge fits pass 2, so an earlier strip is wrong. Take one back."
  tab.press("f")
  expect strips(tab).is_empty() and crosses(tab) == [:north]
  cut(tab, [:north])
  expect strips(tab).is_empty()
  expect message(tab) == "The north edge leaves A2–D4, a dead end: every way on fails by ticket 2."

  cut(tab, answer_to_2)
  expect tab.texts(css(".award")) == ["Silver, for needing no hints"]
  expect marks(tab).is_empty() and crosses(tab).is_empty()
  tab.click("Replay")
  wait(500ms)
  expect marks(tab).is_empty() and crosses(tab).is_empty()

  tab.click("Play again")
  if each(false, true) { tab.reload() }
  expect crosses(tab).is_empty()
  cut(tab, [:north])
  expect strips(tab) == ["A1–D1"]
}

test "Back to the fork takes back just the marked strips, with their digits" {
  tab = open("/?field=4")
  cut(tab, [:north, :north])
  tab.press("3")
  cut(tab, [:west])
  expect marks(tab) == [2, 3] and tab.texts(css(".smudge")) == ["D2: 3"]
  tab.click("Back to the fork")
  expect strips(tab) == ["A1–D1"] and tab.texts(css(".smudge")) == ["D2: ?"]
  expect tab.is_disabled("Back to the fork") and crosses(tab) == [:north]

  // The keys are still heard, though the button that had the focus is disabled.
  tab.press("up")
  expect message(tab) == "The north edge leaves A3–D4, a dead end: every way on fails by ticket 4."
}

test "a wrong strip isn't given away before its way on has been cut" {
  tab = open("/?field=4")
  cut(tab, [:south])
  expect marks(tab).is_empty() and tab.is_disabled("Back to the fork")
  before = (tab.screen(), tab.stored(:local, "progress"))
  tab.press("f")
  expect (tab.screen(), tab.stored(:local, "progress")) == before
  tab.click("Take back")
  expect crosses(tab).is_empty()
}

test "a dead end is known by any route, and the last way on settles the patch before it" {
  tab = open("/?field=5")
  cut(tab, [:north, :south])
  tab.click("Start over")
  expect crosses(tab).is_empty()
  cut(tab, [:south])
  expect crosses(tab) == [:north]
  for edge in [Edge.west, Edge.east] {
    cut(tab, [edge])
    tab.click("Take back")
  }

  expect crosses(tab) == [:north, :east, :west] and marks(tab).is_empty()
  cut(tab, [:south])
  expect marks(tab) == [1, 2]
  tab.press("f")
  expect strips(tab).is_empty() and crosses(tab) == [:south]
  cut(tab, [:south])
  expect message(tab) == "The south edge leaves A1–E3, a dead end: every way on fails by ticket 3."
}

test "the rules explain dead ends and F" {
  tab = open("/")
  tab.click("Rules")
  expect tab.has_text(css("dialog"), "is a dead end once each of its edges is refused")
  expect tab.has_text(css("dialog"), "Back to the fork, or F, takes those back.")
}
