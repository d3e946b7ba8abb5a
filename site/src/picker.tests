import test_tabs { BrowserTab, css }
import ./helpers { open, puzzle_of }
import ./rules/board { Board }
import ./words

with test_tabs

fn press(tab: BrowserTab, button: Str) {
  tab.click("Fields")
  tab.click(button)
}

fn tickets(tab: BrowserTab) -> Text { tab.texts(css(".load")).join(" ") }

test "the season's fields open as before, whether or not they need the storm" {
  tab = open("/?field=2")
  press(tab, css(".field", showing: "Home Paddock"))
  expect tickets(tab) == "18 24 ? 10 5 ?"
  press(tab, css(".field", showing: "Lark Rise"))
  expect tickets(tab) == "32 ? 8 ? 11 7 ?"
}

test "twenty new fields of a size all differ, keep its shape, and need the storm" {
  set_time_limit(2m)
  (size, shape) = each(("small", (4, 5, 2, 3)), ("broad", (5, 6, 4, 3)), ("vast", (7, 7, 6, 4)))
  tab = open("/")
  var crops = Set<Text>()
  for _ in 0..20 {
    press(tab, "New {size} field")
    named = puzzle_of(tab)
    (clues, crop) = (named.clues, tab.name_of(css("canvas")))
    expect crop == words.standing_crop(Board(clues))
    expect tickets(tab) == clues.loads.map(load => load.map(n => "{n}") else "?").join(" ")
    expect (clues.field.height(), clues.field.width(), clues.smudges().size, clues.storm.pace)
      == shape
    expect named.needs_storm()
    crops.add(crop)
  }

  expect crops.size == 20
}
