// These tests drag and tap on the picture. Swipes that may scroll the page are in scrolling.tests.
import test_tabs { BrowserTab, css, wait }
import ./helpers { color_at, cut, message, open, pixel_at, point_at, strips }

with test_tabs

fn drag_along_row(tab: BrowserTab, y: F64) {
  point_at(tab, 0.5, y)
  tab.pointer_down()
  point_at(tab, 3.5, y)
}

test "a drag lights up its strip, and cuts it when it's let go" {
  tab = open("/")
  drag_along_row(tab, 0.5)
  wait(250ms)
  expect color_at(tab, 1.74, 0.7).b > 140 and color_at(tab, 1.74, 1.7).b < 140
  expect strips(tab).is_empty()
  tab.pointer_up()
  expect strips(tab) == ["A1–D1"]
}

test "a drag through the middle, or back to where it began, cuts nothing" {
  tab = open("/")
  drag_along_row(tab, 1.5)
  tab.pointer_up()
  expect message(tab) == "To cut a strip, drag along an outer row or column of the wheat."
  drag_along_row(tab, 0.5)
  point_at(tab, 0.5, 0.5)
  tab.pointer_up()
  expect strips(tab).is_empty()
}

test "a finger cuts, unless it's interrupted or joined by another" {
  ending = each("lifted", "interrupted", "joined")
  tab = open("/")
  (from, to) = (pixel_at(tab, 0.5, 0.5), pixel_at(tab, 3.5, 0.5))
  tab.finger_down(css("canvas"), from.x, from.y)
  tab.finger_move(css("canvas"), to.x, to.y)
  if ending == "joined" {
    tab.finger_down(css("canvas"), from.x, from.y + 200.0, finger: 2)
    tab.finger_up(finger: 2)
  }

  if ending == "interrupted" { tab.cancel_touch() } else { tab.finger_up() }
  expect strips(tab).size == if ending == "lifted" { 1 } else { 0 }
}

test "a finger on a smudge chooses it, unless another finger is down" {
  is_alone = each(true, false)
  tab = open("/?field=4")
  (wheat, smudge) = (pixel_at(tab, 1.5, 2.5), pixel_at(tab, 3.5, 1.5))
  if not is_alone { tab.finger_down(css("canvas"), wheat.x, wheat.y, finger: 2) }
  tab.finger_down(css("canvas"), smudge.x, smudge.y)
  tab.finger_up()
  expect tab.count(css(".smudge[aria-pressed=true]")) == if is_alone { 1 } else { 0 }
}

test "a drag is dropped if a key cuts the crop under it" {
  tab = open("/")
  point_at(tab, 3.5, 1.5)
  tab.pointer_down()
  point_at(tab, 3.5, 3.5)
  tab.press("up")
  tab.pointer_up()
  expect strips(tab) == ["A1–D1"]
}

fn draw_line(tab: BrowserTab, from: (F64, F64), to: (F64, F64)) {
  point_at(tab, from.0, from.1)
  tab.pointer_down()
  point_at(tab, to.0, to.1)
  tab.pointer_up()
}

test "on a field of 4 rows and 7 columns, each edge can be dragged, and a smudge tapped" {
  tab = open("/?field=7")
  draw_line(tab, (6.5, 0.5), (4.5, 0.5))
  draw_line(tab, (0.5, 1.5), (0.5, 3.5))
  draw_line(tab, (1.5, 3.5), (1.5, 1.5))
  draw_line(tab, (6.5, 1.5), (6.5, 3.5))
  draw_line(tab, (2.5, 3.5), (5.5, 3.5))
  expect strips(tab) == ["A1–G1", "A2–A4", "B2–B4", "G2–G4", "C4–F4"]
  draw_line(tab, (5.5, 2.5), (5.5, 2.5))
  expect tab.texts(css(".smudge[aria-pressed=true]")) == ["F3: ?"]
}

test "a crossed edge is refused by drag, button or key, and nothing is saved" {
  tab = open("/?field=2")
  cut(tab, [:north])
  tab.click("Take back")
  before = tab.stored(:local, "progress")
  match each("drag", "button", "key") {
    "drag" => draw_line(tab, (0.5, 0.5), (3.5, 0.5))
    "button" => tab.click("Cut the north edge, 17, dead end")
    else => tab.press("up")
  }

  expect message(tab) == "The north edge leaves A2–D4, a dead end: every way on fails by ticket 2."
  expect strips(tab).is_empty() and tab.stored(:local, "progress") == before
}
