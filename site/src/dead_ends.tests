// These tests follow false trails, and read back what the page remembers of them.
import test_tabs { css }
import ./helpers { crosses, cut, marks, message, open, strips }

with test_tabs

test "a patch is settled by what another route found" {
  tab = open("/?field=6")
  cut(tab, [:south, :north])
  tab.click("Start over")
  cut(tab, [:west, :north, :south])
  tab.click("Start over")
  cut(tab, [:south])
  expect crosses(tab) == [:north]
  cut(tab, [:north])
  expect message(tab) == "The north edge leaves A2–E4, a dead end: every way on fails by ticket 4."
}

test "a hint's dead end is crossed unexplored, through a reload and a visit to another field" {
  tab = open("/?field=6")
  cut(tab, [:west])
  tab.click("Hint")
  expect strips(tab).is_empty() and crosses(tab) == [:west]
  expect message(tab) == "Pass 1 was the first wrong turn: every way on fails by ticket 5."
  tab.reload()
  expect crosses(tab) == [:west]
  tab.click("Fields")
  tab.click(css(".field", showing: "Lark Rise"))
  expect crosses(tab).is_empty()
  tab.back()
  expect crosses(tab) == [:west]
}

test "an edge that the clues refuse gets no cross, and keeps its message" {
  tab = open("/?field=6")
  cut(tab, [:south, :west, :west, :north])
  expect marks(tab) == [3, 4]
  tab.click("Start over")
  cut(tab, [:west, :north, :west])
  expect crosses(tab).is_empty()
  cut(tab, [:south])
  expect message(tab) == "The south edge weighs 14, but ticket 4 says 17."
}

test "a mark shows on a phone, and comes and goes apart from a wrong total" {
  tab = open("/?field=4")
  tab.resize(390, 800)
  cut(tab, [:north, :north])
  tab.press("1")
  expect marks(tab).is_empty() and tab.texts(css(".wrong .turn")) == ["2"]
  cut(tab, [:west])
  expect marks(tab) == [2, 3] and tab.texts(css(".wrong .turn")) == ["2"]
  tab.press("3")
  expect marks(tab) == [2, 3] and tab.count(css(".wrong")) == 0
}
