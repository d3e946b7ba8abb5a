// These tests read the picture back from the canvas's pixels.
import test_tabs { BrowserTab, css, open_tab, wait }
import ./helpers { answer_to_1, color_at, cut, open, painted_crop, pixel_at }

with test_tabs

test "the first field is drawn in wheat, in a green meadow" {
  tab = open_tab("/")
  wait(100ms)
  canvas = tab.bounding_box(css("canvas"))
  wheat = tab.color_at(css("canvas"), canvas.width / 2.0, canvas.height / 2.0)
  grass = tab.color_at(css("canvas"), canvas.width / 2.0, 4.0)
  expect wheat.r > 190 and wheat.r > wheat.g and grass.g > grass.r
  expect tab.is_visible("1. Home Paddock")
}

test "the picture loses the strips that are cut, and grows back those that are taken back" {
  tab = open("/")
  expect painted_crop(tab) == "#### #### #### ####"
  cut(tab, [:north, :east])
  wait(2s)
  expect painted_crop(tab) == ".... ###. ###. ###."
  tab.click("Take back")
  wait(250ms)
  expect painted_crop(tab) == ".... #### #### ####"
}

test "a field of 4 rows and 7 columns loses each of its four edges in the right place" {
  tab = open("/?field=7")
  expect painted_crop(tab) == "####### ####### ####### #######"
  cut(tab, [:north, :west, :west, :east, :south])
  wait(4s)
  expect painted_crop(tab) == "....... ..####. ..####. ......."
}

test "wheat stands in front of the combine until it gets there" {
  tab = open("/")
  cut(tab, [:north])
  wait(250ms)
  expect painted_crop(tab).starts_with(".") and painted_crop(tab).ends_with("# #### #### ####")
}

test "a solved field replays by itself, and again when asked" {
  tab = open("/")
  cut(tab, answer_to_1[..5])
  wait(4s)
  cut(tab, answer_to_1[5..])
  wait(2s)
  expect painted_crop(tab).ends_with("####")
  wait(4s)
  expect not painted_crop(tab).ends_with("####")
  tab.click("Replay")
  wait(250ms)
  expect painted_crop(tab).ends_with("#### #### ####")
  expect tab.texts(css("[aria-current=step] .turn")) == ["1"]
}

test "with reduced motion, a strip goes at once" {
  tab = open("/")
  tab.set_reduced_motion(true)
  cut(tab, [:north, :east])
  wait(250ms)
  expect painted_crop(tab) == ".... ###. ###. ###."
}

// How many columns are darkened by the storm, which makes them more blue than red.
fn wet_columns(tab: BrowserTab) -> Int {
  [0.8, 1.8, 2.8, 3.8].map(x => color_at(tab, x, 1.8)).count(color => color.b > color.r)
}

test "the rain reaches column A after the third pass, and no sooner" {
  tab = open("/")
  cut(tab, [:north, :east])
  wait(2s)
  expect wet_columns(tab) == 0
  cut(tab, [:west])
  wait(2s)
  expect wet_columns(tab) == 1
  tab.click("Take back")
  wait(250ms)
  expect wet_columns(tab) == 0
}

test "on a wide field, the rain covers whole columns from the west" {
  tab = open("/?field=7")
  cut(tab, [:north, :west, :west, :east])
  wait(4s)
  for row in 0..4 {
    colors = List.filled_by(7, column => color_at(tab, F64(column) + 0.75, F64(row) + 0.8))
    expect colors.map(color => if color.b > color.r { "/" } else { "." }).join("") == "//....."
  }
}

test "the edges' buttons stand outside their own sides of a wide field" {
  tab = open("/?field=7")
  canvas = tab.bounding_box(css("canvas"))
  (first, last) = (pixel_at(tab, 0.0, 0.0), pixel_at(tab, 7.0, 4.0))
  [north, east, south, west] = tab.bounding_boxes(css(".edge")) else panic("there are four edges")
  expect north.y + north.height < canvas.y + first.y and south.y > canvas.y + last.y
  expect west.x + west.width < canvas.x + first.x and east.x > canvas.x + last.x
}

// How red some pixels in the middle of a cell are.
fn ink_of(tab: BrowserTab, column: Int, row: Int) -> List<Int> {
  middle = pixel_at(tab, F64(column) + 0.5, F64(row) + 0.5)
  List.filled_by(15, i => {
    (across, down) = (F64(i % 3 - 1) * 8.0, F64(i / 3 - 2) * 7.0)
    tab.color_at(css("canvas"), middle.x + across + 0.5, middle.y + down + 0.5).r
  })
}

// The two shades of wheat behind the ink are 10 apart.
fn look_alike(one: [Int], other: [Int]) -> Bool {
  List.filled_by(one.size, i => (one[i] - other[i]).abs()).all(gap => gap <= 10)
}

test "two cells are inked alike just when their yields are equal" {
  tab = open("/")
  yields = [9, 4, 4, 1, 8, 5, 7, 9, 2, 4, 1, 7, 5, 4, 6, 8]
  inks = List.filled_by(16, i => ink_of(tab, i % 4, i / 4))
  for one in 0..16 {
    for other in 0..one {
      expect look_alike(inks[one], inks[other]) == (yields[one] == yields[other])
    }
  }
}
