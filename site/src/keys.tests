// These tests play by the keyboard.
import test_tabs { css }
import ./helpers { cut, open, strips }

with test_tabs

test "the keys cut and take back, but not from behind a dialog" {
  tab = open("/")
  for key in ["up", "right", "left", "down", "z"] { tab.press(key) }
  tab.click("Rules")
  tab.press("z")
  tab.click("To the field")
  expect strips(tab) == ["A1–D1", "D2–D4", "A2–A4"]
}

test "0 rubs a digit out, and a digit with Ctrl, Alt or Meta held isn't penciled" {
  tab = open("/?field=4")
  cut(tab, [:north, :east])
  tab.press("9")
  expect tab.texts(css(".drawn .tally")) == ["= 29 ✓", "= 14 ✓"]
  for key in ["0", "ctrl+5", "alt+5", "meta+5"] {
    tab.press(key)
    expect tab.texts(css(".smudge")) == ["D2: ?"]
    expect tab.texts(css(".drawn .tally")) == ["= 29 ✓", "has a smudge"]
  }
}

test "Z takes back just one strip, however long it's held" {
  tab = open("/?field=1")
  cut(tab, [:north, :east])
  tab.key_down("z")
  for _ in 0..3 { tab.key_repeat("z") }
  tab.key_up("z")
  expect strips(tab) == ["A1–D1"]
}
