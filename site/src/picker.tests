// These tests press the buttons in Fields: the season, each size, and Field of the day.
import clock { FakeClock }
import test_tabs { BrowserTab, css }
import time
import ./helpers { cut, message, open, pick, pick_from_season, puzzle_of, strips }
import ./rules/board { Board }
import ./words

with test_tabs

fn tickets(tab: BrowserTab) -> Text { tab.texts(css(".load")).join(" ") }

test "the season's buttons open their own fields, whether or not they need the storm" {
  tab = open("/?field=2")
  pick_from_season(tab, "Home Paddock")
  expect tickets(tab) == "18 24 ? 10 5 ?"
  pick_from_season(tab, "Lark Rise")
  expect tickets(tab) == "32 ? 8 ? 11 7 ?"
}

test "a numbered field has the size that was asked for, and an address that brings it back" {
  tab = open("/")
  pick(tab, "New vast field")
  (first, crop) = (tab.address(), tab.name_of(css("canvas")))
  expect first.starts_with("/?field=vast-")
  pick(tab, "New vast field")
  expect tab.name_of(css("canvas")) != crop
  tab.visit(first)
  expect tab.name_of(css("canvas")) == crop
}

test "twenty fields from a size's button all differ, keep its shape, and need the storm" {
  set_time_limit(2m)
  (size, shape) = each(("small", (4, 5, 2, 3)), ("broad", (5, 6, 4, 3)), ("vast", (7, 7, 6, 4)))
  tab = open("/")
  var crops = Set<Text>()
  for _ in 0..20 {
    pick(tab, "New {size} field")
    named = puzzle_of(tab)
    (clues, crop) = (named.clues, tab.name_of(css("canvas")))
    expect crop == words.standing_crop(Board(clues))
    expect tickets(tab) == clues.loads.map(load => load.map(n => "{n}") else "?").join(" ")
    expect (clues.field.height(), clues.field.width(), clues.smudges().size, clues.storm.pace)
      == shape
    expect named.needs_storm()
    crops.add(crop)
  }

  expect crops.size == 20
}

// A test's clock starts at 09:00 UTC on 2027-03-01.
test "the day's field goes by the date" {
  tab = open("/")
  pick(tab, "Field of the day")
  expect tab.is_visible("Field of the day, 2027-03-01")
}

test "the day's field goes by the player's own calendar" {
  tab = open("/", time_zone: "Pacific/Honolulu")
  pick(tab, "Field of the day")
  expect tab.address() == "/?field=2027-02-28"
}

fn noon_on(day: Str) -> FakeClock {
  FakeClock { ms: (time.parse("{day}T12:00:00Z") else panic("that's a date")).ms() }
}

test "a day whose field already needs the storm keeps it" with Clock = noon_on("2027-01-10") {
  tab = open("/")
  pick(tab, "Field of the day")
  expect tickets(tab) == "26 16 ? 15 10 ? 13 8" and tab.is_visible("Field of the day, 2027-01-10")
  expect tab.address() == "/?field=2027-01-10"
  cut(tab, [:east, :south, :west, :east, :south, :east])
  expect message(tab)
    == "Not the east edge. The rain reaches column B after this pass, so all of it has to go now."
  cut(tab, [:west, :east, :west])
  for (cell, digit) in [("C2", "3"), ("D2", "1"), ("F3", "6"), ("C4", "2")] {
    tab.click("{cell}: ?")
    tab.press(digit)
  }

  expect tab.texts(css(".award")) == ["Gold, for never a wrong turn"]
}

test "two browsers get one field of the day, and a second press keeps the strips"
    with Clock = noon_on("2027-01-19") {
  (tab, friend) = (open("/"), open("/", browser: "friend's"))
  pick(tab, "Field of the day")
  pick(friend, "Field of the day")
  expect tickets(tab) == "38 ? 29 15 28 ? 21" and tickets(friend) == tickets(tab)
  cut(tab, [:east, :east])
  pick(tab, "Field of the day")
  expect strips(tab) == ["F1–F5", "E1–E5"]
  cut(tab, [:east])
  expect message(tab)
    == "Not the east edge. The rain reaches column A after this pass, so all of it has to go now."
}

test "a day whose plain field doesn't need the storm gets another, and its old link still works"
    with Clock = noon_on("2027-01-11") {
  tab = open("/?field=2027-01-11")
  cut(tab, [:west, :west])
  pick(tab, "Field of the day")
  expect tab.address() == "/?field=2027-01-11-storm" and puzzle_of(tab).needs_storm()
  expect tab.is_visible("Field of the day, 2027-01-11")
  expect tickets(tab) == "? 16 ? 21 13 21 8 ?" and strips(tab).is_empty()
  tab.click("Hint")

  (pressed, linked) = (open("/", browser: "friend's"), open(tab.address(), browser: "cousin's"))
  pick(pressed, "Field of the day")
  expect tickets(pressed) == tickets(tab) and tickets(linked) == tickets(tab)

  tab.visit("/?field=2027-01-11")
  expect tickets(tab) == "? 20 26 17 19 13 ?" and strips(tab) == ["A1–A5", "B1–B5"]
  pick(tab, "Field of the day")
  expect strips(tab).size == 1
}
