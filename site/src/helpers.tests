// Steps and questions that the page's tests share.
import test_tabs { BrowserTab, TestColor, css, open_blank_tab, role, wait }
import ./rules/plot { Edge, Plot }
import ./scene/layout { Layout, Point, tile }

// Opens the page with few frames a second, since painting them is most of what a test costs.
pub fn open(address: Str) -> BrowserTab {
  tab = open_blank_tab()
  tab.set_frame_rate(4)
  tab.visit(address)
  wait(500ms)
  tab
}

pub fn cut(tab: BrowserTab, edges: [Edge]) {
  for edge in edges { tab.click(css(".edge.{edge.name}")) }
}

pub fn message(tab: BrowserTab) -> Text { tab.texts(css(".desk [role=status]")).join("") }

// The strips that have been drawn, as the tickets name them.
pub fn strips(tab: BrowserTab) -> List<Text> {
  tab.texts(css(".ticket .strip")).filter(name => not name.is_empty())
}

// The canvas's pixel for a place on a field of 4 by 4, in cells from its north-west corner.
pub fn pixel_at(tab: BrowserTab, x: F64, y: F64) -> Point {
  canvas = tab.bounding_box(css("canvas"))
  fit = Layout(Plot { top: 0, left: 0, bottom: 4, right: 4 }, canvas.width, canvas.height)
  fit.to_pixels(Point { x: x * tile, y: y * tile })
}

pub fn color_at(tab: BrowserTab, x: F64, y: F64) -> TestColor {
  at = pixel_at(tab, x, y)
  tab.color_at(css("canvas"), at.x, at.y)
}

// Reads a field of 4 by 4 back from the canvas, with # for wheat and a dot for anything else.
pub fn painted_crop(tab: BrowserTab) -> Text {
  var rows: List<Text> = ["", "", "", ""]
  for row in 0..4 {
    for column in 0..4 {
      color = color_at(tab, F64(column) + 0.8, F64(row) + 0.8)
      rows[row] += if color.r > 190 and color.r > color.b + 60 { "#" } else { "." }
    }
  }

  rows.join(" ")
}

pub fn point_at(tab: BrowserTab, x: F64, y: F64) {
  at = pixel_at(tab, x, y)
  tab.point_at(css("canvas"), at.x, at.y)
}
