// These tests follow links, good and bad, and see which field opens.
import test_tabs { css }
import ./helpers { answer_to_1, cut, message, open, pick, pick_from_season, won_message }

with test_tabs

test "the bare address leads to the first unsolved field, and then names it" {
  tab = open("/")
  expect tab.address() == "/?field=1"
  cut(tab, answer_to_1)
  tab.visit("/")
  expect tab.address() == "/?field=2"
}

test "a bad link is explained, but not on the next field that's opened" {
  tab = open("/?field=nowhere")
  expect message(tab) == "That link names no field, so here is one from the season."
  pick(tab, "Field of the day")
  expect message(tab) == "Pass 1 brought in 19. Which edge was it?"
}

test "Back and Forward return to the field that stood in for a link, and don't explain it again" {
  tab = open(each("/", "/?field=nowhere"))
  pick_from_season(tab, "Puddle Lane")
  tab.back()
  expect tab.address() == "/?field=1" and message(tab) == "Pass 1 brought in 18. Which edge was it?"
  tab.forward()
  expect tab.is_visible("2. Puddle Lane")
}

test "a field that was reached by a bad link is still there after it's won and reloaded" {
  tab = open("/?field=nowhere")
  cut(tab, answer_to_1)
  tab.reload()
  expect message(tab) == won_message
}

test "however a field was reached, its address gives a friend the same one" {
  tab = open("/")
  cut(tab, answer_to_1)
  friend = open("/", browser: "friend's")
  keys = ["", "13", "03", "vast-100000", "huge-4", "small-007", "2027-02-30", "2027-02-28", "%20"]
  for key in keys {
    tab.visit("/?field={key}")
    friend.visit(tab.address())
    expect friend.texts(css("hgroup p, .load")) == tab.texts(css("hgroup p, .load"))
  }
}

// The page sets its puzzles in JavaScript, and farm.tests pins them in native code.
test "a link gives the browser the puzzle that's pinned for it" {
  tab = open("/?field=small-99999")
  expect tab.is_visible("A small field, no. 99999")
  expect tab.name_of(css("canvas"))
    == "Standing from A1, row by row: 4 4 7 7 9; smudge 3 8 9 9; 6 9 5 9 8; 6 smudge 2 9 9."
  expect tab.texts(css(".load")) == ["35", "?", "20", "16", "?", "23"]
  tab.visit("/?field=2027-03-01")
  expect tab.texts(css(".load")) == ["19", "29", "?", "19", "?", "25", "25"]
}
