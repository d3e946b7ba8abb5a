// These tests finish fields, and read back the ribbons that they win.
import test_tabs { BrowserTab, css }
import ./helpers {
  answer_to_1, answer_to_2, answer_to_4, cut, message, open, point_at, won_message,
}
import ./rules/farm { Field }
import ./words

with test_tabs

test "a clean harvest wins gold, is remembered, and leads to the next field" {
  tab = open("/")
  cut(tab, answer_to_1)
  expect message(tab) == won_message
  expect tab.texts(css(".award")) == ["Gold, for never a wrong turn"]
  tab.click("Next field")
  expect tab.is_visible("2. Puddle Lane")
  tab.click("Fields")
  expect tab.texts(css(".won")) == ["gold"]
}

test "a strip taken back costs the gold even after a reload, until the field is played again" {
  tab = open("/")
  cut(tab, [:north])
  tab.click("Take back")
  tab.reload()
  cut(tab, answer_to_1)
  expect tab.texts(css(".award")) == ["Silver, for needing no hints"]
  tab.click("Play again")
  cut(tab, answer_to_1)
  expect tab.texts(css(".award")) == ["Gold, for never a wrong turn"]
}

test "a hint is remembered after a reload, and doesn't cost a gold that was won before" {
  tab = open("/")
  cut(tab, answer_to_1)
  tab.click("Play again")
  tab.click("Hint")
  tab.reload()
  cut(tab, answer_to_1[1..])
  expect tab.texts(css(".award")) == ["Bronze, with a little help"]
  tab.click("Fields")
  expect tab.texts(css(".won")) == ["gold"]
}

test "a field isn't won until its smudge is right" {
  set = Field.season(:thumb).puzzle()
  cell = set.clues.smudges()[0]
  right = set.answer.yields.at(cell) else panic("an answer has every yield")
  tab = open("/?field=4")
  tab.press("5")
  expect message(tab) == "Choose a smudge first."
  point_at(tab, F64(cell.column) + 0.5, F64(cell.row) + 0.5)
  tab.pointer_down()
  tab.pointer_up()
  tab.press("{right % 9 + 1}")
  cut(tab, answer_to_4)
  expect tab.count(css(".ticket.wrong")) == 1
  tab.click("Rub out")
  expect message(tab) == "Every strip is drawn. Now restore the yield at {words.cell_name(cell)}."
  tab.click(css(".digit", text: "{right}"))
  expect message(tab) == won_message
  tab.reload()
  expect message(tab) == won_message
}

test "a field that isn't finished has no ribbon, and a key can't undo one that is" {
  tab = open("/?field=4")
  cut(tab, answer_to_4)
  tab.click("Fields")
  expect tab.count(css(".won")) == 0
  tab.click("Close")

  // The east edge is D2 to D4, and weighs 14.
  tab.press("9")
  for key in ["z", "backspace", "1", "left"] { tab.press(key) }
  expect message(tab) == won_message
    and tab.texts(css(".award")) == ["Gold, for never a wrong turn"]
}

fn is_in_fields(tab: BrowserTab) -> Bool { tab.is_visible("Further afield") }

test "Next field opens the first that's unsolved, or else Fields after one from further afield" {
  tab = open("/?field=2")
  cut(tab, answer_to_2)
  tab.click("Next field")
  expect tab.address() == "/?field=1" and tab.is_visible("1. Home Paddock")
  expect not is_in_fields(tab)

  tab.visit("/?field=small-0")
  for _ in 0..8 { tab.click("Hint") }
  tab.click("Next field")
  expect is_in_fields(tab) and tab.address() == "/?field=small-0"
}

test "once the season is won, Next field opens Fields, and the bare address leads to field 1" {
  golds = List.filled_by(11, index => "\"{index + 2}\":\"gold\"")
  tab = open("/?field=1", save: `{"ribbons":{` + golds.join(",") + "}}")
  cut(tab, answer_to_1)
  tab.click("Next field")
  expect is_in_fields(tab)
  tab.visit("/")
  expect tab.address() == "/?field=1" and message(tab) == won_message
}
