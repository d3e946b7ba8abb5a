// These tests play one field in several tabs, which share the browser's storage.
import random { Rng }
import test_tabs { BrowserTab, css }
import ./helpers { cut, open, strips }

with test_tabs

test "a move in a tab that was left open doesn't undo the work in another" {
  (left_open, busy) = (open("/?field=1"), open("/?field=1"))
  cut(busy, [:north, :east, :west, :south])
  cut(left_open, [:north])
  busy.reload()
  expect strips(busy) == ["A1–D1", "D2–D4", "A2–A4", "B4–C4"]
}

test "a hint in one tab costs the gold in another" {
  (helped, other) = (open("/?field=1"), open("/?field=1"))
  helped.click("Hint")
  cut(other, [:north, :east, :west, :south, :south, :north])
  expect other.texts(css(".award")) == ["Bronze, with a little help"]
}

type Move = key(Text) | hint | pencil(smudge: Int, digit: Int) | reload

fn draw_move(edit rng: Rng) -> Move {
  keys: List<Text> = ["up", "right", "down", "left", "z"]
  match rng.below(10) {
    0..=3 => :key(keys[rng.below(keys.size)])
    4..=6 => :hint
    7 | 8 => :pencil(rng.between(1, 2), rng.between(1, 9))
    else => :reload
  }
}

fn make(tab: BrowserTab, move: Move) {
  if tab.is_visible("Play again") { return tab.click("Play again") }
  match move {
    :key(name) => tab.press(name)
    :hint => tab.click("Hint")
    :pencil(smudge, digit) => {
      tab.click(css(".smudge:nth-child({smudge})"))
      tab.press("{digit}")
    }
    :reload => tab.reload()
  }
}

fn work_in(tab: BrowserTab) -> (List<Text>, Text?) {
  (tab.texts(css(".strip, .smudge, .award")), tab.stored(:local, "progress"))
}

test "moves that are shared among three tabs come to the same as they would in one" {
  set_time_limit(2m)
  var rng = random.new(each(0..3))
  tabs = List.filled_by(3, _ => open("/?field=5"))
  alone = open("/?field=5", browser: "another")
  for _ in 0..40 {
    move = draw_move(edit rng)
    make(tabs[rng.below(tabs.size)], move)
    make(alone, move)
    for tab in tabs { expect work_in(tab) == work_in(alone) }
  }
}
