// These tests open the page on saves that have been damaged.
import test_tabs { BrowserTab, css }
import ./helpers { answer_to_2, crosses, cut, message, open, pick_from_season, strips }

with test_tabs

fn is_loss_told(tab: BrowserTab) -> Bool { message(tab).contains("saved work couldn't be read") }

// What Fields shows under the first three fields, which is a ribbon or else a size.
fn ribbons(tab: BrowserTab) -> List<Text> {
  tab.click("Fields")
  shown = tab.texts(css(".field:nth-child(-n+3) small"))
  tab.click("Close")
  shown
}

test "a try that can't be read costs only itself, and the page says so" {
  tries = `{"1":{"edges":["north","east"]},"2":{"edges":["south"],"ribbon":"gld"}}`
  tab = open("/?field=1", save: `{"attempts":` + tries + `,"ribbons":{"3":"gold"}}`)
  expect strips(tab) == ["A1–D1", "D2–D4"] and is_loss_told(tab)
  expect ribbons(tab) == ["4 × 4", "4 × 4", "gold"]
  cut(tab, [:west])
  tab.reload()
  expect strips(tab).size == 3 and ribbons(tab) == ["4 × 4", "4 × 4", "gold"]
  expect not is_loss_told(tab)
  tab.visit("/?field=2")
  expect strips(tab).is_empty()
  cut(tab, answer_to_2)
  expect ribbons(tab) == ["4 × 4", "gold", "gold"]
}

test "so does a ribbon, and nothing is said of the same save when it's sound" {
  (ribbon, shown) = each(("gld", "4 × 4"), ("gold", "gold"))
  save = `{"attempts":{"1":{"edges":["north","east"]}},"ribbons":{"2":"?","3":"gold"}}`
  tab = open("/?field=1", save: save.replace("?", ribbon))
  expect strips(tab).size == 2 and is_loss_told(tab) == (ribbon == "gld")
  expect ribbons(tab) == ["4 × 4", shown, "gold"]
}

test "a save that's cut short is started afresh, which the page says until there's a new one" {
  tab = open("/?field=1", save: `{"attempts":{"1":{"edg`)
  expect strips(tab).is_empty() and is_loss_told(tab)
  cut(tab, [:north])
  tab.reload()
  expect strips(tab) == ["A1–D1"] and message(tab) == "Pass 2 brought in 24. Which edge was it?"
}

test "nothing is said where there's no save, or an empty one" {
  tab = open("/?field=1", save: each(none, some("\{}"), some(`{"attempts":null}`)))
  expect message(tab) == "Pass 1 brought in 18. Which edge was it?"
}

test "the loss is told at the bare address too, and beside a bad link" {
  address = each("/", "/?field=nowhere")
  tab = open(address, save: `{"ribbons":{"1":"gold","2":"gld"}}`)
  expect tab.address() == "/?field=2" and is_loss_told(tab)
  expect message(tab).contains("That link names no field") == (address != "/")
}

test "the text that couldn't be read is kept aside when a move replaces it" {
  (save, key) = each(
    (`{"attempts":{"1":{"edg`, "progress.unread"),
    (`{"ribbons":{"2":"gld"}}`, "progress.replaced"),
  )

  tab = open("/?field=1", save: save)
  cut(tab, [:north])
  expect tab.stored(:local, key) == save
  pick_from_season(tab, "Puddle Lane")
  expect not is_loss_told(tab)
}

test "damage that comes while two tabs are playing costs neither its work" {
  (one, other) = (open("/?field=1"), open("/?field=2"))
  cut(one, [:north])
  cut(other, [:south])
  sound = one.stored(:local, "progress") else panic("both have moved")
  damaged = sound.replace(`"attempts":{`, `"attempts":{"3":{"ribbon":"gld"},`)
  one.store(:local, "progress", damaged, is_heard: each(true, false))
  cut(one, [:east])
  other.reload()
  one.reload()
  expect strips(one) == ["A1–D1", "D2–D4"] and strips(other) == ["A4–D4"]
}

test "a save that rules out the whole field doesn't blame an earlier strip" {
  tab = open("/?field=2", save: `{"attempts":{"2":{"hinted":[[0,0,4,4]]}},"ribbons":{}}`)
  expect crosses(tab).is_empty()
  expect message(tab) == "The weight of pass 1 is washed out. Which edge lets the rest work out?"
}
