// These tests look for a player's work after a reload, or a visit to another field.
import test_tabs { css }
import ./helpers { cut, open, pick_from_season, strips }

with test_tabs

test "each field keeps its own strips, through Back and a reload" {
  tab = open("/?field=1")
  cut(tab, [:north])
  pick_from_season(tab, "Puddle Lane")
  expect tab.address() == "/?field=2" and strips(tab).is_empty()
  tab.back()
  expect strips(tab) == ["A1–D1"]
  tab.reload()
  expect strips(tab) == ["A1–D1"]
}

test "penciled digits, cut or standing, outlast a reload and a visit to another field" {
  tab = open("/?field=7")
  cut(tab, [:north, :west, :west])
  tab.press("6")
  tab.click("C3: ?")
  tab.press("9")
  tab.reload()
  expect tab.texts(css(".smudge")) == ["B2: 6", "E2: ?", "C3: 9", "F3: ?"]
  tab.click("C3: 9")
  tab.click("Rub out")
  tab.visit("/?field=5")
  expect tab.texts(css(".smudge")) == ["D2: ?", "E4: ?"]
  tab.visit("/?field=7")
  expect tab.texts(css(".smudge")) == ["B2: 6", "E2: ?", "C3: ?", "F3: ?"]
}
