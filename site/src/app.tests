import test_tabs { css, open_tab, wait }
import ./helpers { answer_to_1, answer_to_4, cut, message, open, painted_crop, pick, point_at, strips }
import ./rules/farm { Field }
import ./words

with test_tabs

test "the first field is drawn in wheat, in a green meadow" {
  tab = open_tab("/")
  wait(100ms)
  canvas = tab.bounding_box(css("canvas"))
  wheat = tab.color_at(css("canvas"), canvas.width / 2.0, canvas.height / 2.0)
  grass = tab.color_at(css("canvas"), canvas.width / 2.0, 4.0)
  expect wheat.r > 190 and wheat.r > wheat.g and grass.g > grass.r
  expect tab.is_visible("1. Home Paddock")
}

test "the bare address leads to the first unsolved field, and then names it" {
  tab = open("/")
  expect tab.address() == "/?field=1"
  cut(tab, answer_to_1)
  tab.visit("/")
  expect tab.address() == "/?field=2"
}

test "a bad link is explained, and the day's field goes by the date" {
  tab = open("/?field=nowhere")
  expect message(tab) == "That link names no field, so here is one from the season."
  pick(tab, "Field of the day")
  expect tab.is_visible("Field of the day, 2027-03-01")
  expect message(tab) == "Pass 1 brought in 19. Which edge was it?"
}

test "a field that was reached by a bad link is still there after it's won and reloaded" {
  tab = open("/?field=nowhere")
  cut(tab, answer_to_1)
  tab.reload()
  expect message(tab) == won
}

test "however a field was reached, its address gives a friend the same one" {
  tab = open("/")
  cut(tab, answer_to_1)
  friend = open("/", browser: "friend's")
  keys = ["", "13", "03", "vast-100000", "huge-4", "small-007", "2027-02-30", "2027-02-28", "%20"]
  for key in keys {
    tab.visit("/?field={key}")
    friend.visit(tab.address())
    expect friend.texts(css("hgroup p, .load")) == tab.texts(css("hgroup p, .load"))
  }
}

// The page sets its puzzles in JavaScript, and farm.tests pins them in native code.
test "a link gives the browser the puzzle that's pinned for it" {
  tab = open("/?field=small-99999")
  expect tab.is_visible("A small field, no. 99999")
  expect tab.name_of(css("canvas"))
    == "Standing from A1, row by row: 4 4 7 7 9; smudge 3 8 9 9; 6 9 5 9 8; 6 smudge 2 9 9."
  expect tab.texts(css(".load")) == ["35", "?", "20", "16", "?", "23"]
  tab.visit("/?field=2027-03-01")
  expect tab.texts(css(".load")) == ["19", "29", "?", "19", "?", "25", "25"]
}

test "the day's field goes by the player's own calendar" {
  tab = open("/", time_zone: "Pacific/Honolulu")
  pick(tab, "Field of the day")
  expect tab.address() == "/?field=2027-02-28"
}

test "a new field has the size that was asked for, and an address that brings it back" {
  tab = open("/")
  pick(tab, "New vast field")
  (first, crop) = (tab.address(), tab.name_of(css("canvas")))
  expect first.starts_with("/?field=vast-")
  pick(tab, "New vast field")
  expect tab.name_of(css("canvas")) != crop
  tab.visit(first)
  expect tab.name_of(css("canvas")) == crop
}

test "the keys cut and take back, but not from behind a dialog" {
  tab = open("/")
  for key in ["up", "right", "left", "down", "z"] { tab.press(key) }
  tab.click("Rules")
  tab.press("z")
  tab.click("To the field")
  expect strips(tab) == ["A1–D1", "D2–D4", "A2–A4"]
}

test "the largest field fits a phone" {
  tab = open("/?field=12")
  tab.resize(390, 800)
  wait(500ms)
  expect not tab.overflows_horizontally(css("html"))
  for box in tab.bounding_boxes(css(".edge")) { expect box.x >= 0.0 and box.x + box.width <= 390.0 }
}

const won = "The harvest is in, just ahead of the rain."

test "a clean harvest wins gold, is remembered, and leads to the next field" {
  tab = open("/")
  cut(tab, answer_to_1)
  expect message(tab) == won
  expect tab.texts(css(".award")) == ["Gold, for never a wrong turn"]
  tab.click("Next field")
  expect tab.is_visible("2. Puddle Lane")
  tab.click("Fields")
  expect tab.texts(css(".won")) == ["gold"]
}

test "a solved field replays by itself, and again when asked" {
  tab = open("/")
  cut(tab, answer_to_1[..5])
  wait(4s)
  cut(tab, answer_to_1[5..])
  wait(2s)
  expect painted_crop(tab).ends_with("####")
  wait(4s)
  expect not painted_crop(tab).ends_with("####")
  tab.click("Replay")
  wait(250ms)
  expect painted_crop(tab).ends_with("#### #### ####")
  expect tab.texts(css("[aria-current=step] .turn")) == ["1"]
}

test "a strip taken back costs the gold even after a reload, until the field is played again" {
  tab = open("/")
  cut(tab, [:north])
  tab.click("Take back")
  tab.reload()
  cut(tab, answer_to_1)
  expect tab.texts(css(".award")) == ["Silver, for needing no hints"]
  tab.click("Play again")
  cut(tab, answer_to_1)
  expect tab.texts(css(".award")) == ["Gold, for never a wrong turn"]
}

test "a field isn't won until its smudge is right" {
  set = Field.season(:thumb).puzzle()
  cell = set.clues.smudges()[0]
  right = set.answer.yields.at(cell) else panic("an answer has every yield")
  tab = open("/?field=4")
  tab.press("5")
  expect message(tab) == "Choose a smudge first."
  point_at(tab, F64(cell.column) + 0.5, F64(cell.row) + 0.5)
  tab.pointer_down()
  tab.pointer_up()
  tab.press("{right % 9 + 1}")
  cut(tab, answer_to_4)
  expect tab.count(css(".ticket.wrong")) == 1
  tab.click("Rub out")
  expect message(tab) == "Every strip is drawn. Now restore the yield at {words.cell_name(cell)}."
  tab.click(css(".digit", text: "{right}"))
  expect message(tab) == won
  tab.reload()
  expect message(tab) == won
}

test "a hint first undoes a wrong turn" {
  tab = open("/?field=2")
  cut(tab, [:north])
  tab.click("Hint")
  expect strips(tab).is_empty()
  tab.click("Hint")
  expect message(tab) == "Pass 1 took the south edge." and strips(tab) == ["A4–D4"]
}

test "a hint mends a wrong digit, and points out its smudge" {
  tab = open("/?field=7")
  cut(tab, [:north, :west, :west])
  tab.press("7")
  tab.click("F3: ?")
  tab.click("Hint")
  expect message(tab) == "B2 has to be 6 to make up its strip's load."
  expect tab.texts(css(".smudge[aria-pressed=true]")) == ["B2: 6"]
}

test "a hint for each of six strips and one smudge wins bronze" {
  tab = open("/?field=4")
  for _ in 0..7 { tab.click("Hint") }
  expect tab.texts(css(".award")) == ["Bronze, with a little help"]
}

test "a hint is remembered after a reload, and doesn't cost a gold that was won before" {
  tab = open("/")
  cut(tab, answer_to_1)
  tab.click("Play again")
  tab.click("Hint")
  tab.reload()
  cut(tab, answer_to_1[1..])
  expect tab.texts(css(".award")) == ["Bronze, with a little help"]
  tab.click("Fields")
  expect tab.texts(css(".won")) == ["gold"]
}

test "a field that isn't finished has no ribbon, and a key can't undo one that is" {
  tab = open("/?field=4")
  cut(tab, answer_to_4)
  tab.click("Fields")
  expect tab.count(css(".won")) == 0
  tab.click("Close")

  // The east edge is D2 to D4, and weighs 14.
  tab.press("9")
  for key in ["z", "backspace", "1", "left"] { tab.press(key) }
  expect message(tab) == won and tab.texts(css(".award")) == ["Gold, for never a wrong turn"]
}

test "no run of clicks, keys and reloads makes the page panic" {
  set_time_limit(2m)
  tab = open("/?field=7")
  tab.run_random_steps(60)
}
