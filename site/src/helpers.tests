// Steps and questions that the page's tests share.
import test_tabs { BrowserTab, TestColor, css, open_blank_tab, role, wait }
import ./rules/farm { Field }
import ./rules/plot { Edge, Plot }
import ./rules/puzzle { Puzzle }
import ./scene/layout { Layout, Point, tile }

// The edges that solve fields 1, 2 and 4 of the season. Field 4 also needs a 9 on its smudge, D2.
pub const answer_to_1: List<Edge> = [:north, :east, :west, :south, :south, :north]
pub const answer_to_2: List<Edge> = [:south, :north, :west, :south, :north]
pub const answer_to_4: List<Edge> = [:north, :east, :west, :south, :west, :west]

pub const won_message = "The harvest is in, just ahead of the rain."

// Opens the page with few frames a second, since painting them is most of what a test costs. Tabs
// of one `browser` share its storage, and `save` is put there before the page loads.
pub fn open(
  address: Str,
  browser: Str = "tab",
  save: Str? = none,
  has_touch: Bool = false,
  window: (Int, Int)? = none,
  time_zone: Str? = none,
) -> BrowserTab {
  tab = open_blank_tab(browser: browser)
  tab.set_frame_rate(4)
  if save is not none { tab.store(:local, "progress", save) }
  if has_touch { tab.add_touch_screen() }
  if window is some((width, height)) { tab.resize(width, height) }
  if time_zone is some(zone) { tab.set_time_zone(zone) }
  tab.visit(address)
  wait(500ms)
  tab
}

pub fn cut(tab: BrowserTab, edges: [Edge]) {
  for edge in edges { tab.click(css(".edge.{edge.name}")) }
}

// Presses a button in Fields, such as "Field of the day".
pub fn pick(tab: BrowserTab, button: Str) {
  tab.click("Fields")
  tab.click(button)
}

pub fn pick_from_season(tab: BrowserTab, title: Str) { pick(tab, css(".field", showing: title)) }

pub fn message(tab: BrowserTab) -> Text { tab.texts(css(".desk [role=status]")).join("") }

// The strips that have been drawn, as the tickets name them.
pub fn strips(tab: BrowserTab) -> List<Text> {
  tab.texts(css(".ticket .strip")).filter(name => not name.is_empty())
}

// The edges that are crossed out, which a screen reader has to be told as well.
pub fn crosses(tab: BrowserTab) -> List<Edge> {
  shown = Edge.all.filter(edge => tab.count(css(".edge.{edge.name} .cross")) == 1)
  if tab.count(css(".edge")) > 0 {
    expect shown
      == Edge.all.filter(edge => tab.name_of(css(".edge.{edge.name}")).ends_with(", dead end"))
  }

  shown
}

// The numbers of the tickets that are marked, which a screen reader has to be told as well.
pub fn marks(tab: BrowserTab) -> List<Int> {
  numbers = List.filled_by(tab.count(css(".ticket")), turn => turn + 1)
  shown = numbers.filter(number => tab.is_visible(css("li:nth-child({number}) .mark svg")))
  expect shown == numbers.filter(
    number => tab.name_of(css("li:nth-child({number}) .ticket")).contains("dead end")
  )

  shown
}

// The puzzle that the tab's address names.
pub fn puzzle_of(tab: BrowserTab) -> Puzzle {
  key = tab.address().strip_prefix("/?field=") else panic("the address names a field")
  (Field.from_key(key) else panic("there's no field {key}")).puzzle()
}

fn plot_of(tab: BrowserTab) -> Plot { puzzle_of(tab).clues.field }

// The page measures its canvas in whole pixels.
pub fn layout_of(tab: BrowserTab) -> Layout {
  canvas = tab.bounding_box(css("canvas"))
  Layout(plot_of(tab), canvas.width.round(), canvas.height.round())
}

// The canvas's pixel for a place on the field, in cells from its north-west corner.
pub fn pixel_at(tab: BrowserTab, x: F64, y: F64) -> Point {
  layout_of(tab).to_pixels(Point { x: x * tile, y: y * tile })
}

pub fn color_at(tab: BrowserTab, x: F64, y: F64) -> TestColor {
  at = pixel_at(tab, x, y)
  tab.color_at(css("canvas"), at.x, at.y)
}

// Reads the field back from the canvas, with # for wheat and a dot for anything else.
pub fn painted_crop(tab: BrowserTab) -> Text {
  field = plot_of(tab)
  var rows = List.filled(field.height(), Text(""))
  for row in 0..field.height() {
    for column in 0..field.width() {
      color = color_at(tab, F64(column) + 0.8, F64(row) + 0.8)
      rows[row] += if color.r > 190 and color.r > color.b + 60 { "#" } else { "." }
    }
  }

  rows.join(" ")
}

pub fn point_at(tab: BrowserTab, x: F64, y: F64) {
  at = pixel_at(tab, x, y)
  tab.point_at(css("canvas"), at.x, at.y)
}
