// These tests look for clues and controls that are cut off or covered, in windows of many sizes.
import test_tabs { BoundingBox, BrowserTab, css, wait }
import ./helpers { crosses, cut, marks, open, pixel_at }

with test_tabs

fn resize(tab: BrowserTab, width: Int, height: Int) {
  tab.resize(width, height, pixel_ratio: 2.0)
  wait(500ms)
}

// The browser rounds a box's sides to parts of a pixel.
fn is_inside(inner: BoundingBox, outer: BoundingBox) -> Bool {
  inner.x > outer.x - 0.5
    and inner.y > outer.y - 0.5
    and inner.x + inner.width < outer.x + outer.width + 0.5
    and inner.y + inner.height < outer.y + outer.height + 0.5
}

fn holds_all(tab: BrowserTab, holder: Str, parts: Str) -> Bool {
  (outer, boxes) = (tab.bounding_box(css(holder)), tab.bounding_boxes(css(parts)))
  not boxes.is_empty() and boxes.all(box => is_inside(box, outer))
}

// Whether there's grass between the blue tags of the first two columns, on a field of these rows.
fn are_tags_apart(tab: BrowserTab, rows: F64) -> Bool {
  foot = pixel_at(tab, 1.0, rows)
  color = tab.color_at(css("canvas"), foot.x, foot.y + 15.0)
  color.g > color.b + 20
}

test "the largest field fits a phone" {
  tab = open("/?field=12")
  tab.resize(390, 800)
  wait(500ms)
  expect not tab.overflows_horizontally(css("html"))
  for box in tab.bounding_boxes(css(".edge")) { expect box.x >= 0.0 and box.x + box.width <= 390.0 }
}

test "a tablet shows the whole of the west edge's sum" {
  tab = open("/?field=7")
  cut(tab, [:north])
  resize(tab, 768, 1024)
  expect holds_all(tab, ".stage", ".edge.west b")
}

test "on a small phone, one blue tag doesn't cover the number on another" {
  tab = open("/?field=12")
  resize(tab, 320, 640)
  expect are_tags_apart(tab, 7.0)
}

test "on a phone that's held sideways, the keypad stays on its panel" {
  tab = open("/?field=12")
  resize(tab, 844, 390)
  expect holds_all(tab, ".desk", ".keypad")
}

// The two numbered fields have three and four smudges down one side, which makes for long sums.
test "no window cuts off a clue or a control, or puts one over another" {
  set_time_limit(2m)
  (key, rows) = each(("7", 4.0), ("vast-6164", 7.0), ("vast-5528", 7.0))
  tab = open("/?field={key}")
  for width in 320..=1440 by 40 {
    resize(tab, width, [390, 1024, 640][width / 40 % 3])
    expect not tab.overflows_horizontally(css("html"))
    expect holds_all(tab, ".stage", ".edge, .edge *")
    expect holds_all(tab, ".desk", ".desk p, .desk button")
    expect are_tags_apart(tab, rows)

    (stage, first) = (tab.bounding_box(css(".stage")), pixel_at(tab, 0.0, 0.0))
    last = pixel_at(tab, 7.0, rows)
    field = BoundingBox {
      x: stage.x + first.x,
      y: stage.y + first.y,
      width: last.x - first.x,
      height: last.y - first.y,
    }

    expect not tab.bounding_boxes(css(".edge")).any(box => box.overlaps(field))
  }
}

// This field has 13 tickets, the most that any has, and this trail is found to get stuck at the
// last.
fn open_far_into_a_dead_end() -> BrowserTab {
  tab = open("/?field=vast-4568")
  cut(tab, [:north, :north, :south, :west, :west, :north, :east, :south, :north, :west, :west])
  cut(tab, [:east])
  tab.click("Take back")
  tab
}

fn are_apart(boxes: [BoundingBox]) -> Bool {
  boxes.all(box => boxes.count(other => box.overlaps(other)) == 1)
}

test "no window cuts off or covers a cross, a mark or one of the four tools" {
  set_time_limit(2m)
  tab = open_far_into_a_dead_end()
  expect marks(tab) == [11] and crosses(tab) == [:east]
  for width in 320..=1440 by 40 {
    resize(tab, width, [390, 1024, 640][width / 40 % 3])
    expect not tab.overflows_horizontally(css("html"))
    expect holds_all(tab, ".stage", ".edge, .edge *")
    expect holds_all(tab, ".desk", ".desk p, .desk button")
    expect holds_all(tab, "li:nth-child(11) .turn", "li:nth-child(11) .mark")
    expect holds_all(tab, ".tools", ".tools button")
    expect are_apart(tab.bounding_boxes(css(".tools button, .desk, .stage, .tickets")))
    for part in ["li:nth-child(11) .turn", ".tools > :first-child", ".fork", ".hint"] {
      expect not tab.overflows_horizontally(css(part))
    }
  }
}

test "at 390 by 800, a dead end and the rules both fit without scrolling" {
  tab = open_far_into_a_dead_end()
  cut(tab, [:east])
  resize(tab, 390, 800)
  expect tab.has_text(css(".desk"), "a dead end") and tab.bounding_box(css("main")).height <= 800.0
  tab.click("Rules")
  wait(500ms)
  expect holds_all(tab, "main", "dialog") and holds_all(tab, "dialog", "dialog > *")
}

test "a press too many on Hint lands on Replay" {
  tab = open("/")
  resize(tab, each(320, 720, 1280), 800)
  for _ in 0..5 { tab.click("Hint") }
  hint = tab.bounding_box("Hint")
  tab.click("Hint")
  expect is_inside(hint, tab.bounding_box("Replay"))
}

test "a dialog that's taller than the window opens at its top" {
  tab = open("/")
  resize(tab, 844, 390)
  tab.click(each("Fields", "Rules"))
  wait(500ms)
  expect is_inside(tab.bounding_boxes(css("dialog h2"))[0], tab.bounding_box(css("dialog")))
}

const promise = "None of these can be solved without the storm."

// The dialog may have to scroll, which the focus makes it do.
fn expect_promise_in_view(tab: BrowserTab) {
  tab.focus("Close")
  target = css("dialog p", text: promise)
  (line, heading) = (tab.bounding_box(target), tab.bounding_box(css("h2", text: "Further afield")))
  expect heading.y + heading.height <= line.y
  expect line.y + line.height <= tab.bounding_box("Field of the day").y
  expect is_inside(line, tab.bounding_box(css("dialog")))
  expect are_apart(tab.bounding_boxes(css("dialog :is(h2, p, button)")))
  expect not tab.overflows_horizontally(target) and not tab.overflows_horizontally(css("dialog"))
}

test "no window cuts off or covers the line under Further afield" {
  set_time_limit(2m)
  tab = open("/")
  tab.click("Fields")
  for width in 320..=1440 by 80 {
    height = [390, 1024, 640][width / 80 % 3]
    resize(tab, width, height)
    tab.focus(css(".field", showing: "Home Paddock"))
    expect_promise_in_view(tab)
    window = BoundingBox { x: 0.0, y: 0.0, width: F64(width), height: F64(height) }
    expect is_inside(tab.bounding_box(css("dialog")), window)
  }
}

test "the four buttons under Further afield can be pressed, on a small phone and in a wide window" {
  (width, height) = each((320, 568), (1280, 800))
  tab = open("/")
  resize(tab, width, height)
  for (button, title) in [
    ("Field of the day", "Field of the day, "),
    ("New small field", "A small field, "),
    ("New broad field", "A broad field, "),
    ("New vast field", "A vast field, "),
  ] {
    tab.click("Fields")
    wait(500ms)
    expect_promise_in_view(tab)
    tab.click(button)
    expect tab.has_text(css("hgroup p"), title)
  }
}

test "on a narrow phone, the four buttons under Further afield are whole" {
  save = `{"ribbons":{"1":"gold","10":"silver","12":"bronze"}}`
  tab = open("/?field=1", save: save, has_touch: each(true, false))
  tab.click("Fields")
  (width, height) = each((320, 568), (340, 600))
  resize(tab, width, height)
  tab.focus("Close")
  expect tab.texts(css(".pairs button"))
    == ["Field of the day", "New small field", "New broad field", "New vast field"]
  expect holds_all(tab, "dialog", ".pairs button")
  expect not tab.overflows_horizontally(css("dialog, dialog div, dialog button"))
}
