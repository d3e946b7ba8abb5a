// The first field is 9441 / 8579 / 2417 / 5468, and its storm moves every three passes.
import test_tabs { css }
import ./helpers { cut, message, open, strips }

with test_tabs

test "the tickets show the weights, and when the rain comes" {
  tab = open("/")
  expect tab.texts(css(".load")) == ["18", "24", "?", "10", "5", "?"]
  expect tab.texts(css(".rain")) == ["Rain reaches column A"]
  expect tab.count(css("li:nth-child(3) .rain")) == 1
}

test "the edges add up just what's still standing" {
  tab = open("/")
  expect tab.texts(css(".edge b")) == ["18", "25", "23", "24"]
  cut(tab, [:north])
  expect tab.texts(css(".edge b")) == ["29", "24", "23", "15"]
  expect tab.name_of(css("canvas")) == "Standing from A2, row by row: 8 5 7 9; 2 4 1 7; 5 4 6 8."
}

test "each ticket shows the strip that was drawn for it" {
  tab = open("/")
  cut(tab, [:north, :east, :west])
  expect strips(tab) == ["A1–D1", "D2–D4", "A2–A4"]
  expect tab.texts(css(".drawn .tally")) == ["= 18 ✓", "= 24 ✓", "= 15"]
  expect tab.texts(css("[aria-current=step] .turn")) == ["4"]
  expect message(tab) == "Pass 4 brought in 10. Which edge was it?"
}

test "a strip of the wrong weight, or one that's too late for the rain, is refused" {
  tab = open("/")
  cut(tab, [:west])
  expect message(tab) == "The west edge weighs 24, but ticket 1 says 18."
  cut(tab, [:north, :east, :south])
  expect message(tab).starts_with("Not the south edge. The rain reaches column A after this pass")
  expect strips(tab) == ["A1–D1", "D2–D4"]
}

// Long Acre is 6921863 / 4?97?76 / 76?46?4 / 4646645, and its storm moves every two passes.
test "an edge with a smudge shows its printed sum, and is refused with its range of weights" {
  tab = open("/?field=7")
  cut(tab, [:north, :west])
  expect tab.texts(css(".edge b")) == ["29+??", "15", "31", "12+?"]
  expect tab.name_of(css(".edge.west")) == "Cut the west edge, 12+?"
  cut(tab, [:north])
  expect message(tab) == "The north edge weighs 31 to 47, but ticket 3 says 18."
}

test "a ticket adds up its strip with the digit that's penciled in" {
  tab = open("/?field=7")
  cut(tab, [:north, :west, :west])
  expect tab.texts(css(".drawn .tally")) == ["= 35 ✓", "= 15", "has a smudge"]
  tab.press("7")
  expect tab.texts(css(".drawn .tally")) == ["= 35 ✓", "= 15", "= 19 ✗"]
  expect tab.texts(css(".smudge")) == ["B2: 7", "E2: ?", "C3: ?", "F3: ?"]
  tab.press("6")
  expect tab.texts(css(".drawn .tally")) == ["= 35 ✓", "= 15", "= 18 ✓"]
}

test "each move of the storm is marked after its own ticket" {
  tab = open("/?field=7")
  marks = List.filled_by(9, turn => tab.texts(css("li:nth-child({turn + 1}) .rain")).join(""))
  columns = marks.map(mark => mark.replace("Rain reaches column ", ""))
  expect columns == ["", "A", "", "B", "", "C", "", "D", ""]
}

// A tooltip is seen only with a mouse, so any that's added has to be in the rules as well.
test "the only tooltip is a drawn ticket's, and the rules say what it does" {
  tab = open("/?field=7")
  cut(tab, [:north])
  expect tab.attribute(css("[title]"), "title") == "Take back this pass and those after it"
  tab.click("Rules")
  expect tab.is_visible("Press a ticket to take back its pass and those after it.")
}

test "passes are taken back singly, from a ticket, or all at once" {
  tab = open("/")
  cut(tab, [:north, :east, :west, :south])
  tab.click("Take back")
  expect strips(tab).size == 3
  tab.click(css("li:nth-child(2) .ticket"))
  expect strips(tab) == ["A1–D1"]
  tab.click("Start over")
  expect strips(tab).is_empty() and tab.is_disabled("Take back")
}

test "Start over rubs out a digit in a cut strip, and keeps one that's still standing" {
  tab = open("/?field=4")
  tab.click("D2: ?")
  tab.press("3")
  cut(tab, [:north])
  tab.click("Start over")
  expect strips(tab).is_empty() and tab.texts(css(".smudge")) == ["D2: 3"]
  cut(tab, [:north, :east])
  expect message(tab) == "Strip 2 now adds up to 8, but its ticket says 14."
  tab.click("Start over")
  expect tab.texts(css(".smudge")) == ["D2: ?"]
}
