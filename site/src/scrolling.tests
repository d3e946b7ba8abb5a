// These tests swipe in windows that are shorter than the page.
import test_tabs { BrowserTab, css, open_blank_tab, wait }
import ./helpers { cut, pixel_at, strips }
import ./scene/layout { Point }

with test_tabs

fn open_on_phone(key: Str, width: Int, height: Int) -> BrowserTab {
  tab = open_blank_tab()
  tab.add_touch_screen()
  tab.set_frame_rate(4)
  tab.resize(width, height)
  tab.visit("/?field={key}")
  wait(500ms)
  tab
}

// Where the picture's top is in the window, which shows how far the page has scrolled.
fn top_of(tab: BrowserTab) -> F64 { tab.bounding_box(css("canvas")).y }

fn center_the_picture(tab: BrowserTab, height: Int) {
  canvas = tab.bounding_box(css("canvas"))
  tab.scroll_by(css("header"), 0.0, canvas.y + (canvas.height - F64(height)) / 2.0)
  wait(500ms)
}

// Slides a finger between two of the canvas's pixels.
fn swipe(tab: BrowserTab, from: Point, to: Point) {
  tab.finger_down(css("canvas"), from.x, from.y)
  tab.finger_move(css("canvas"), to.x, to.y)
  tab.finger_up()
  wait(500ms)
}

fn is_in_view(tab: BrowserTab, part: Str, height: Int) -> Bool {
  box = tab.bounding_box(css(part))
  box.y >= 0.0 and box.y + box.height <= F64(height)
}

test "on a phone that's held sideways, swipes from the scenery reach the tickets and the keypad" {
  (width, height) = each((667, 331), (740, 300))
  tab = open_on_phone("4", width, height)
  center_the_picture(tab, height)
  centered = top_of(tab)
  expect centered <= 0.0
  swipe(tab, pixel_at(tab, 0.5, 0.5), pixel_at(tab, 3.5, 0.5))
  swipe(tab, pixel_at(tab, 3.5, 1.5), pixel_at(tab, 3.5, 3.5))
  expect strips(tab) == ["A1–D1", "D2–D4"] and top_of(tab) == centered
  cut(tab, [:west, :south, :west, :west])

  swipe(tab, pixel_at(tab, -2.5, 0.0), pixel_at(tab, -2.5, 4.0))
  expect is_in_view(tab, ".tickets ol", height) and not is_in_view(tab, ".keypad", height)
  for _ in 0..2 {
    swipe(tab, pixel_at(tab, 6.5, 1.0), pixel_at(tab, 6.5, -3.0))
  }

  expect is_in_view(tab, ".keypad", height)
  tab.tap(css(".digit", text: "9"))
  expect tab.texts(css(".award")) == ["Gold, for never a wrong turn"]
}
