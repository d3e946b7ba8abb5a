// These tests play by the keyboard.
import test_tabs
import ./helpers { open, strips }

with test_tabs

test "the keys cut and take back, but not from behind a dialog" {
  tab = open("/")
  for key in ["up", "right", "left", "down", "z"] { tab.press(key) }
  tab.click("Rules")
  tab.press("z")
  tab.click("To the field")
  expect strips(tab) == ["A1–D1", "D2–D4", "A2–A4"]
}
