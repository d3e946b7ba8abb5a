// These tests give the page saves that it wouldn't write: old, damaged or edited by hand.
import test_tabs { BrowserTab, css }
import ./helpers { answer_to_2, crosses, cut, marks, message, open, pick_from_season, strips }

with test_tabs

fn is_loss_told(tab: BrowserTab) -> Bool { message(tab).contains("saved work couldn't be read") }

// What Fields shows under the first three fields, which is a ribbon or else a size.
fn ribbons(tab: BrowserTab) -> List<Text> {
  tab.click("Fields")
  shown = tab.texts(css(".field:nth-child(-n+3) small"))
  tab.click("Close")
  shown
}

// Saving and opening could both change and still agree, but players' saves are in this form.
test "a save from the first version still opens" {
  attempt = `{"edges":["north","west","west"],"pencil":[6,0,9,0],"ribbon":"silver"}`
  tab = open("/?field=7", save: `{"attempts":{"7":` + attempt + `},"ribbons":{"1":"bronze"}}`)
  expect strips(tab) == ["A1–G1", "A2–A4", "B2–B4"]
  expect tab.texts(css(".smudge")) == ["B2: 6", "E2: ?", "C3: 9", "F3: ?"]
  tab.click("Fields")
  expect tab.texts(css(".won")) == ["bronze"]
}

test "a try from before dead ends opens with them marked, and two tabs share them" {
  attempt = `{"edges":["south","east","west"],"pencil":[0],"ribbon":"gold"}`
  first = open("/?field=4", save: `{"attempts":{"4":` + attempt + `},"ribbons":{}}`)
  expect strips(first) == ["A4–D4", "D1–D3", "A1–A3"] and marks(first) == [1, 2, 3]

  second = open("/?field=4")
  second.click("Take back")
  for tab in [first, second] {
    for is_reloaded in [false, true] {
      if is_reloaded { tab.reload() }
      expect strips(tab).size == 2 and marks(tab) == [1, 2] and crosses(tab) == [:west]
      expect message(tab)
        == "Every edge here is refused or crossed out, so an earlier strip is wrong."
    }
  }

  first.press("f")
  for tab in [first, second] { expect strips(tab).is_empty() and crosses(tab) == [:south] }
}

test "a later version's save opens, and nothing is said of the names that aren't known" {
  save = `{"version":2,"attempts":{"1":{"edges":["north","east"],"time":41}},"ribbons":{}}`
  tab = open("/?field=1", save: save)
  expect strips(tab) == ["A1–D1", "D2–D4"]
  expect message(tab) == "The rain reaches column A after this pass, so all of it has to go now."
}

test "a try opens as far as the rules allow, and nothing is said of a strip that they refuse" {
  tab = open("/?field=1", save: `{"attempts":{"1":{"edges":["north","south","west"]}}}`)
  expect strips(tab) == ["A1–D1"] and message(tab) == "Pass 2 brought in 24. Which edge was it?"
}

test "a try that can't be read costs only itself, and the page says so" {
  tries = `{"1":{"edges":["north","east"]},"2":{"edges":["south"],"ribbon":"gld"}}`
  tab = open("/?field=1", save: `{"attempts":` + tries + `,"ribbons":{"3":"gold"}}`)
  expect strips(tab) == ["A1–D1", "D2–D4"]
  expect message(tab) == "Some saved work couldn't be read. The rest has been kept."
  expect ribbons(tab) == ["4 × 4", "4 × 4", "gold"]
  cut(tab, [:west])
  tab.reload()
  expect strips(tab).size == 3 and ribbons(tab) == ["4 × 4", "4 × 4", "gold"]
  expect not is_loss_told(tab)
  tab.visit("/?field=2")
  expect strips(tab).is_empty()
  cut(tab, answer_to_2)
  expect ribbons(tab) == ["4 × 4", "gold", "gold"]
}

test "a ribbon that can't be read costs only itself, and nothing is said if it's sound" {
  (ribbon, shown) = each(("gld", "4 × 4"), ("gold", "gold"))
  save = `{"attempts":{"1":{"edges":["north","east"]}},"ribbons":{"2":"?","3":"gold"}}`
  tab = open("/?field=1", save: save.replace("?", ribbon))
  expect strips(tab).size == 2 and is_loss_told(tab) == (ribbon == "gld")
  expect ribbons(tab) == ["4 × 4", shown, "gold"]
}

test "a save that's cut short is started afresh, which the page says until there's a new one" {
  tab = open("/?field=1", save: `{"attempts":{"1":{"edg`)
  expect strips(tab).is_empty()
  expect message(tab) == "Your saved work couldn't be read, so every field starts afresh."
  cut(tab, [:north])
  tab.reload()
  expect strips(tab) == ["A1–D1"] and message(tab) == "Pass 2 brought in 24. Which edge was it?"
}

test "nothing is said of lost work where there's no save, or an empty one" {
  tab = open("/?field=1", save: each(none, some("\{}"), some(`{"attempts":null}`)))
  expect message(tab) == "Pass 1 brought in 18. Which edge was it?"
}

test "lost work is told of at the bare address, and beside a bad link" {
  address = each("/", "/?field=nowhere")
  tab = open(address, save: `{"ribbons":{"1":"gold","2":"gld"}}`)
  expect tab.address() == "/?field=2" and is_loss_told(tab)
  expect message(tab).contains("That link names no field") == (address != "/")
}

test "the text that couldn't be read is kept aside when a move replaces it" {
  (save, key) = each(
    (`{"attempts":{"1":{"edg`, "progress.unread"),
    (`{"ribbons":{"2":"gld"}}`, "progress.replaced"),
  )

  tab = open("/?field=1", save: save)
  cut(tab, [:north])
  expect tab.stored(:local, key) == save
  pick_from_season(tab, "Puddle Lane")
  expect not is_loss_told(tab)
}

test "damage that comes while two tabs are playing costs neither its work" {
  (one, other) = (open("/?field=1"), open("/?field=2"))
  cut(one, [:north])
  cut(other, [:south])
  sound = one.stored(:local, "progress") else panic("both have moved")
  damaged = sound.replace(`"attempts":{`, `"attempts":{"3":{"ribbon":"gld"},`)
  one.store(:local, "progress", damaged, is_heard: each(true, false))
  cut(one, [:east])
  other.reload()
  one.reload()
  expect strips(one) == ["A1–D1", "D2–D4"] and strips(other) == ["A4–D4"]
}

test "a move that's dropped writes nothing, so the damage is still told of" {
  tab = open("/?field=1")
  newer = `{"attempts":{"1":{"edges":["north","east"]}},"ribbons":{"3":"gld"}}`
  tab.store(:local, "progress", newer, is_heard: false)
  cut(tab, [:north])
  expect strips(tab).size == 2 and tab.stored(:local, "progress") == newer
  pick_from_season(tab, "Puddle Lane")
  expect is_loss_told(tab)
}

test "a save that's been edited to rule out the answer crosses out none of it" {
  patches = `[[0,0,3,4],[1,0,3,4],[1,1,3,4],[1,1,2,4],[2,1,2,4],[0,0,4,4],[-9,0,99999999999,4],[7]]`
  edited = `{"attempts":{"2":{"reached":` + patches + `,"hinted":` + patches + `}}}`
  tab = open("/?field=2")
  tab.store(:local, "progress", edited)
  for edge in answer_to_2 {
    expect crosses(tab).is_empty() and marks(tab).is_empty()
    cut(tab, [edge])
  }

  expect tab.texts(css(".award")) == ["Gold, for never a wrong turn"]
}

test "a save that rules out the whole field doesn't blame an earlier strip" {
  tab = open("/?field=2", save: `{"attempts":{"2":{"hinted":[[0,0,4,4]]}},"ribbons":{}}`)
  expect crosses(tab).is_empty()
  expect message(tab) == "The weight of pass 1 is washed out. Which edge lets the rest work out?"
}
