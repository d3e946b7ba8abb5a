// These tests play in several tabs, which share the browser's storage.
import random { Rng }
import test_tabs { BrowserTab, css }
import ./helpers { answer_to_1, crosses, cut, message, open, strips }

with test_tabs

test "two tabs don't lose each other's fields" {
  (one, other) = (open("/?field=1"), open("/?field=2"))
  cut(one, [:north])
  cut(other, [:south])
  cut(one, [:east])
  one.visit("/?field=2")
  other.visit("/?field=1")
  expect strips(one) == ["A4–D4"] and strips(other) == ["A1–D1", "D2–D4"]
}

test "a move in a tab that was left open doesn't undo the work in another" {
  (left_open, busy) = (open("/?field=1"), open("/?field=1"))
  cut(busy, [:north, :east, :west, :south])
  cut(left_open, [:north])
  busy.reload()
  expect strips(busy) == ["A1–D1", "D2–D4", "A2–A4", "B4–C4"]
}

test "a hint in one tab costs the gold in another" {
  (helped, other) = (open("/?field=1"), open("/?field=1"))
  helped.click("Hint")
  cut(other, answer_to_1)
  expect other.texts(css(".award")) == ["Bronze, with a little help"]
}

test "a tab that missed another's moves catches up, and drops the move that it was making" {
  tab = open("/?field=1")
  cut(tab, [:north])
  newer = `{"attempts":{"1":{"edges":["north","east","west"],"pencil":[],"ribbon":"gold"}}}`
  tab.store(:local, "progress", newer, is_heard: false)
  tab.click(each("Start over", "Hint"))
  expect strips(tab) == ["A1–D1", "D2–D4", "A2–A4"]
  expect message(tab) == "This field has moved on in another tab, so here it is as it stands now."
  cut(tab, answer_to_1[3..])
  expect tab.texts(css(".award")) == ["Gold, for never a wrong turn"]
}

test "a move on another field leaves this tab's chosen smudge alone" {
  (tab, other) = (open("/?field=7"), open("/?field=1"))
  tab.click("F3: ?")
  cut(other, [:north])
  expect tab.texts(css(".smudge[aria-pressed=true]")) == ["F3: ?"]
}

test "a tab that missed a dead end doesn't save over it, though the strips are the same" {
  tab = open("/?field=2")
  cut(tab, [:south])
  tab.click("Take back")
  newer = `{"attempts":{"2":{"ribbon":"silver","reached":[[0,0,3,4],[1,0,4,4]]}}}`
  tab.store(:local, "progress", newer, is_heard: false)
  cut(tab, [:south])
  expect strips(tab).is_empty() and crosses(tab) == [:north]
}

type Trouble = full | erased | unreadable | damaged

test "trouble with the storage isn't taken for another tab's move" {
  tab = open("/?field=1")
  cut(tab, [:north])
  match Trouble.all[each(0..4)] {
    :full => tab.set_storage_full(true)
    :erased => tab.store(:local, "progress", none)
    :unreadable => tab.store(:local, "progress", "nonsense")
    :damaged => tab.store(:local, "progress", `{"attempts":{"1":{"edges":["north","up"]}}}`)
  }

  cut(tab, [:east, :west, :south])
  tab.set_storage_full(false)
  cut(tab, [:south])
  tab.reload()
  expect strips(tab) == ["A1–D1", "D2–D4", "A2–A4", "B4–C4", "B3–C3"]
}

type Move = key(Text) | hint | pencil(smudge: Int, digit: Int) | reload

fn draw_move(edit rng: Rng) -> Move {
  keys: List<Text> = ["up", "right", "down", "left", "z", "f"]
  match rng.below(10) {
    0..=3 => :key(keys[rng.below(keys.size)])
    4..=6 => :hint
    7 | 8 => :pencil(rng.between(1, 2), rng.between(1, 9))
    else => :reload
  }
}

fn make(tab: BrowserTab, move: Move) {
  if tab.is_visible("Play again") { return tab.click("Play again") }
  match move {
    :key(name) => tab.press(name)
    :hint => tab.click("Hint")
    :pencil(smudge, digit) => {
      tab.click(css(".smudge:nth-child({smudge})"))
      tab.press("{digit}")
    }
    :reload => tab.reload()
  }
}

fn work_in(tab: BrowserTab) -> (List<Text>, Text?) {
  (tab.texts(css(".strip, .smudge, .award, .crossed, .dead")), tab.stored(:local, "progress"))
}

test "moves that are shared among three tabs come to the same as they would in one" {
  set_time_limit(2m)
  var rng = random.new(each(0..3))
  tabs = List.filled_by(3, _ => open("/?field=5"))
  alone = open("/?field=5", browser: "another")
  for _ in 0..40 {
    move = draw_move(edit rng)
    make(tabs[rng.below(tabs.size)], move)
    make(alone, move)
    expected = work_in(alone)
    for tab in tabs { expect work_in(tab) == expected }
  }
}
