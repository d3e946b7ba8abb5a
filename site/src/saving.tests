// These tests play one field in several tabs, which share the browser's storage.
import test_tabs { css }
import ./helpers { cut, open, strips }

with test_tabs

test "a move in a tab that was left open doesn't undo the work in another" {
  (left_open, busy) = (open("/?field=1"), open("/?field=1"))
  cut(busy, [:north, :east, :west, :south])
  cut(left_open, [:north])
  busy.reload()
  expect strips(busy) == ["A1–D1", "D2–D4", "A2–A4", "B4–C4"]
}

test "a hint in one tab costs the gold in another" {
  (helped, other) = (open("/?field=1"), open("/?field=1"))
  helped.click("Hint")
  cut(other, [:north, :east, :west, :south, :south, :north])
  expect other.texts(css(".award")) == ["Bronze, with a little help"]
}
