// These tests follow false trails, and read back what the page remembers of them.
import test_tabs { css }
import ./helpers { crosses, cut, message, open, strips }

with test_tabs

test "a patch is settled by what another route found" {
  tab = open("/?field=6")
  cut(tab, [:south, :north])
  tab.click("Start over")
  cut(tab, [:west, :north, :south])
  tab.click("Start over")
  cut(tab, [:south])
  expect crosses(tab) == [:north]
  cut(tab, [:north])
  expect message(tab) == "The north edge leaves A2–E4, a dead end: every way on fails by ticket 4."
}

test "a hint's dead end is crossed unexplored, through a reload and a visit to another field" {
  tab = open("/?field=6")
  cut(tab, [:west])
  tab.click("Hint")
  expect strips(tab).is_empty() and crosses(tab) == [:west]
  expect message(tab) == "Pass 1 was the first wrong turn: every way on fails by ticket 5."
  tab.reload()
  expect crosses(tab) == [:west]
  tab.click("Fields")
  tab.click(css(".field", showing: "Lark Rise"))
  expect crosses(tab).is_empty()
  tab.back()
  expect crosses(tab) == [:west]
}
