// These tests press Hint.
import test_tabs { css }
import ./helpers { cut, message, open, strips }

with test_tabs

test "a hint first undoes a wrong turn" {
  tab = open("/?field=2")
  cut(tab, [:north])
  tab.click("Hint")
  expect strips(tab).is_empty()
  tab.click("Hint")
  expect message(tab) == "Pass 1 took the south edge." and strips(tab) == ["A4–D4"]
}

test "a hint mends a wrong digit, and points out its smudge" {
  tab = open("/?field=7")
  cut(tab, [:north, :west, :west])
  tab.press("7")
  tab.click("F3: ?")
  tab.click("Hint")
  expect message(tab) == "B2 has to be 6 to make up its strip's load."
  expect tab.texts(css(".smudge[aria-pressed=true]")) == ["B2: 6"]
}

test "a hint for each of six strips and one smudge wins bronze" {
  tab = open("/?field=4")
  for _ in 0..7 { tab.click("Hint") }
  expect tab.texts(css(".award")) == ["Bronze, with a little help"]
}
