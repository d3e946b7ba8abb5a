// Most of these tests read what's written on field 7, which has 4 rows and 7 columns:
// 6921863 / 4?97?76 / 76?46?4 / 4646645. Its storm moves every two passes.
import test_tabs { BrowserTab, css, wait }
import ../helpers { color_at, cut, layout_of, open, pixel_at }
import ../lettering { read_glyph, read_last_glyph }

with test_tabs

// Small print needs a sharp screen to be read, and a still picture needs no waiting for.
fn open_sharp(key: Str, width: Int = 1280) -> BrowserTab {
  tab = open("/?field={key}")
  tab.resize(width, 800, pixel_ratio: 2.0)
  tab.set_reduced_motion(true)
  wait(500ms)
  tab
}

// Reads at a place that's given in cells, where the text's size is in the scene's units.
fn read_at(tab: BrowserTab, x: F64, y: F64, size: F64) -> Text {
  read_glyph(tab, pixel_at(tab, x, y), size * layout_of(tab).scale)
}

fn read_row(tab: BrowserTab, row: Int, size: F64) -> Text {
  List.filled_by(7, column => read_at(tab, F64(column) + 0.5, F64(row) + 0.5, size)).join("")
}

test "each cell shows its own yield, and a smudge gives nothing away" {
  set_time_limit(2m)
  tab = open_sharp("7")
  expect [0, 1, 2, 3].map(row => read_row(tab, row, 48.0))
    == ["6921863", "4?97?76", "76?46?4", "4646645"]
}

test "a strip's yields can still be read once it's cut and rained on" {
  set_time_limit(2m)
  tab = open_sharp("7")
  cut(tab, [:north, :west, :west, :east])
  wait(500ms)
  expect read_row(tab, 0, 38.0) == "6921863"
  expect read_at(tab, 1.5, 1.5, 42.0) == "?"
}

// B2, E2, C3 and F3.
fn read_smudges(tab: BrowserTab) -> Text {
  [(1.5, 1.5), (4.5, 1.5), (2.5, 2.5), (5.5, 2.5)]
    .map(((x, y)) => read_at(tab, x, y, 43.0))
    .join("")
}

test "a smudge shows the digit that's penciled on it, cut or standing, until it's rubbed out" {
  set_time_limit(2m)
  tab = open_sharp("7")
  cut(tab, [:north, :west, :west])
  tab.press("7")
  tab.click("F3: ?")
  tab.press("2")
  wait(500ms)
  expect read_smudges(tab) == "7??2"
  tab.press("backspace")
  wait(500ms)
  expect read_smudges(tab) == "7???"
}

test "the strips are numbered from 1, in the order that they were cut" {
  set_time_limit(2m)
  tab = open_sharp("7")
  cut(tab, [:north, :west, :west, :east, :south])
  wait(500ms)
  corners = [(0.0, 0.0), (0.0, 1.0), (1.0, 1.0), (6.0, 1.0), (2.0, 3.0)]
  expect corners.map(((x, y)) => read_at(tab, x + 0.19, y + 0.19, 21.0)).join("") == "12345"
}

test "the chosen smudge is ringed in blue, and a strip that doesn't add up is ringed in red" {
  tab = open_sharp("7")
  cut(tab, [:north, :west, :west])
  digit = each(6, 7)
  tab.press("{digit}")
  wait(500ms)
  expect color_at(tab, 1.86, 1.5).b == 255 and color_at(tab, 4.86, 1.5).b < 140
  ring = color_at(tab, 1.94, 2.5)
  expect ring.r > 240 and (ring.g < 160) == (digit != 6)
}

// The last digit on the blue tag under each column of a field of 4 rows, or "-" for no tag.
fn read_tags(tab: BrowserTab, columns: Int, tag_width: F64) -> Text {
  List
    .filled_by(columns, column => {
      foot = pixel_at(tab, F64(column) + 0.5, 4.0)
      end = Point { x: foot.x + tag_width / 2.0 - 3.0, y: foot.y + 15.0 }
      color = tab.color_at(css("canvas"), end.x, end.y)
      if color.b > color.r + 60 { read_last_glyph(tab, end, 11.5) } else { "-" }
    })
    .join("")
}

// There are nine passes, so the harvest is over before the rain reaches column E.
test "the tag under a column gives the last pass that finds it dry, on a desk and on a phone" {
  set_time_limit(2m)
  (width, tag_width) = each((1280, 78.0), (390, 36.0))
  expect read_tags(open_sharp("7", width: width), 7, tag_width) == "2468---"
}

// The first field has six passes, and its storm moves every three.
test "a column gets no tag if the rain only comes with the end of the harvest" {
  expect read_tags(open_sharp("1"), 4, 78.0) == "3---"
}

test "the columns are lettered from A, and the rows are numbered from 1" {
  set_time_limit(2m)
  tab = open_sharp("7")
  letters = List.filled_by(7, column => {
    above = pixel_at(tab, F64(column) + 0.5, -0.06)
    read_glyph(tab, Point { ..above, y: above.y - 10.0 }, 13.0)
  })

  numbers = List.filled_by(4, row => {
    beside = pixel_at(tab, -0.06, F64(row) + 0.5)
    read_glyph(tab, Point { ..beside, x: beside.x - 8.0 }, 13.0)
  })

  expect letters.join("") == "ABCDEFG" and numbers.join("") == "1234"
}
