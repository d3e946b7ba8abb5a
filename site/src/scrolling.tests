// These tests swipe in windows that are shorter than the page.
import random
import test_tabs { BoundingBox, BrowserTab, css, wait }
import ./helpers { answer_to_4, cut, message, open, pixel_at, puzzle_of, strips }
import ./scene/layout { Point }

with test_tabs

// Where the picture's top is in the window, which shows how far the page has scrolled.
fn top_of(tab: BrowserTab) -> F64 { tab.bounding_box(css("canvas")).y }

fn center_the_picture(tab: BrowserTab, height: Int) {
  canvas = tab.bounding_box(css("canvas"))
  tab.scroll_by(css("canvas"), 0.0, canvas.y + (canvas.height - F64(height)) / 2.0)
  wait(500ms)
}

// Slides a finger between two of the canvas's pixels. A step first scrolls its target into view,
// so where that would move the page, name something `within` that fills the window.
fn swipe(tab: BrowserTab, from: Point, to: Point, within: Str = "canvas") {
  (canvas, target) = (tab.bounding_box(css("canvas")), tab.bounding_box(css(within)))
  (left, top) = (canvas.x - target.x, canvas.y - target.y)
  tab.finger_down(css(within), left + from.x, top + from.y)
  expect top_of(tab) == canvas.y
  tab.finger_move(css(within), left + to.x, top + to.y)
  tab.finger_up()
  wait(500ms)
}

fn is_in_view(tab: BrowserTab, part: Str, height: Int) -> Bool {
  box = tab.bounding_box(css(part))
  box.y >= 0.0 and box.y + box.height <= F64(height)
}

test "on a phone that's held sideways, swipes from the scenery reach the tickets and the keypad" {
  (width, height) = each((667, 331), (740, 300))
  tab = open("/?field=4", has_touch: true, window: (width, height))
  center_the_picture(tab, height)
  centered = top_of(tab)
  expect centered <= 0.0
  swipe(tab, pixel_at(tab, 0.5, 0.5), pixel_at(tab, 3.5, 0.5))
  swipe(tab, pixel_at(tab, 3.5, 1.5), pixel_at(tab, 3.5, 3.5))
  expect strips(tab) == ["A1–D1", "D2–D4"] and top_of(tab) == centered
  cut(tab, answer_to_4[2..])

  center_the_picture(tab, height)
  swipe(tab, pixel_at(tab, -2.5, 0.0), pixel_at(tab, -2.5, 4.0))
  expect is_in_view(tab, ".tickets ol", height) and not is_in_view(tab, ".keypad", height)
  for _ in 0..2 {
    from = Point { ..pixel_at(tab, 6.5, 0.0), y: 240.0 - top_of(tab) }
    swipe(tab, from, Point { ..from, y: from.y - 230.0 }, within: "main")
  }

  expect is_in_view(tab, ".keypad", height)
  tab.tap(css(".digit", text: "9"))
  expect tab.texts(css(".award")) == ["Gold, for never a wrong turn"]
}

// How many cells this place is from the field, where both are measured from the field's corner.
fn cells_away(x: F64, y: F64, columns: F64, rows: F64) -> F64 {
  (across, down) = (x - x.clamp(0.0, columns), y - y.clamp(0.0, rows))
  (across * across + down * down).sqrt()
}

test "any swipe up or down from the far scenery scrolls and cuts nothing, and no other scrolls" {
  set_time_limit(2m)
  (key, width, height) = each(("4", 667, 331), ("7", 320, 400), ("12", 844, 390))
  tab = open("/?field={key}", has_touch: true, window: (width, height))
  (field, prompt) = (puzzle_of(tab).clues.field, message(tab))
  (columns, rows) = (F64(field.width()), F64(field.height()))
  var rng = random.new(1), far_swipes = 0, near_swipes = 0
  while far_swipes < 10 or near_swipes < 5 {
    (x, y) = (rng.float() * (columns + 6.0) - 3.0, rng.float() * (rows + 6.0) - 3.0)
    (from, canvas) = (pixel_at(tab, x, y), tab.bounding_box(css("canvas")))
    finger = BoundingBox { x: canvas.x + from.x, y: canvas.y + from.y, width: 1.0, height: 1.0 }
    is_far = cells_away(x, y, columns, rows) > 1.0
    if not (8.0 < from.x < canvas.width - 8.0 and 8.0 < from.y < canvas.height - 8.0) { continue }
    if tab.bounding_boxes(css(".edge")).any(box => box.overlaps(finger)) { continue }
    if (if is_far { far_swipes == 10 } else { near_swipes == 5 }) { continue }

    center_the_picture(tab, height)
    before = top_of(tab)
    down = (30.0 + rng.float() * 170.0) * if y < rows / 2.0 { 1.0 } else { -1.0 }
    to = Point { x: from.x + down * (rng.float() - 0.5), y: from.y + down }
    is_on_screen =
      [from, to].all(at => 0.0 < at.x < canvas.width and 1.0 < before + at.y < F64(height - 1))

    if not is_on_screen { continue }
    swipe(tab, from, to)
    if is_far {
      far_swipes += 1
      expect (top_of(tab) - before) * down > 0.0
      expect strips(tab).is_empty() and message(tab) == prompt
    } else {
      near_swipes += 1
      expect top_of(tab) == before
      tab.store(:local, "progress", none)
      tab.reload()
      wait(500ms)
    }
  }
}

test "a finger's drag along each edge cuts it and doesn't scroll, even if it begins off the wheat" {
  tab = open("/?field=7", has_touch: true, window: (667, 331))
  center_the_picture(tab, 331)
  centered = top_of(tab)
  swipe(tab, pixel_at(tab, -1.9, 0.5), pixel_at(tab, 6.5, 0.7))
  swipe(tab, pixel_at(tab, 0.5, -0.9), pixel_at(tab, 0.5, 3.5))
  swipe(tab, pixel_at(tab, 1.5, 3.5), pixel_at(tab, 1.5, 1.5))
  swipe(tab, pixel_at(tab, 6.5, 4.8), pixel_at(tab, 6.5, 1.5))
  swipe(tab, pixel_at(tab, 5.5, 3.5), pixel_at(tab, 2.5, 3.5))
  expect strips(tab) == ["A1–G1", "A2–A4", "B2–B4", "G2–G4", "C4–F4"] and top_of(tab) == centered
}

test "a line down a column from the far scenery cuts it only if the page has nowhere to scroll" {
  (height, expected) = each((800, 1), (400, 0))
  tab = open("/?field=7", has_touch: true, window: (390, height))
  center_the_picture(tab, height)
  swipe(tab, pixel_at(tab, -0.5, 0.5), pixel_at(tab, 6.5, 0.5))
  swipe(tab, pixel_at(tab, 0.5, -1.5), pixel_at(tab, 0.5, 3.5))
  expect strips(tab).size == 1 + expected
}
