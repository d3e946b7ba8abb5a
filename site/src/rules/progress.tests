import ./samples { clues_of, sample_clues }

test "a damaged save is kept only as far as it follows the rules" {
  saved = Attempt { edges: ["east", each("up", "north"), "west"], pencil: [each(-1, 10), 4] }
  resumed = saved.resume(sample_clues())
  expect Attempt.of(resumed, :gold) == Attempt { edges: ["east"], pencil: [0] }
}

test "only a solved field wins a ribbon, and a worse one doesn't replace it" {
  var kept = Progress {}
  (silver, bronze) = (Attempt { ribbon: :silver }, Attempt { ribbon: :bronze })
  expect kept.record("1", Attempt {}, Attempt {}, false)
  expect not kept.ribbons.has("1")
  expect kept.record("1", Attempt {}, silver, true)
  expect kept.record("1", silver, bronze, true)
  expect kept.ribbons["1"] == :silver
}

test "a save with strips to spare, or too few digits, gives what it has" {
  saved = Attempt { edges: ["west", "west", "west", "west"], pencil: [7] }
  resumed = saved.resume(clues_of("1?3 ?56", [none, none, none]))
  expect Attempt.of(resumed, :gold) == Attempt { edges: ["west", "west", "west"], pencil: [7, 0] }
}

// A try as the page would save it.
data Try { edges: List<Edge>, digits: List<Yield?>, ribbon: Ribbon, reached: List<List<Int>> }

fn save_of(tries: [Try], won: [Ribbon]) -> Progress {
  var save = Progress {}
  for index, one in tries {
    save.attempts["{index}"] = Attempt {
      edges: one.edges.map(edge => "{edge.name}"),
      pencil: one.digits.map(digit => digit else 0),
      ribbon: one.ribbon,
      reached: one.reached,
    }
  }

  for index, ribbon in won { save.ribbons["{index}"] = ribbon }

  save
}

test "a sound save is read as it was written" (tries: List<Try>, won: List<Ribbon>) {
  save = save_of(tries, won)
  expect Progress.read(json.encode(save)) == save
}

// JSON that's neither a try nor a ribbon.
const junk: List<Text> = [
  "null",
  "7",
  "1e999",
  `"gld"`,
  `"\ud800"`,
  `["gold"]`,
  "[".repeat(2000) + "]".repeat(2000),
  `{"ribbon":"gld"}`,
  `{"ribbon":null}`,
  `{"ribbon":"gold","ribbon":"gold"}`,
  `{"edges":"north"}`,
  `{"edges":[1]}`,
  `{"pencil":[1.5]}`,
  `{"pencil":[99999999999999999999]}`,
  `{"reached":[0,0,4,4]}`,
  `{"hinted":{}}`,
]

// Writes these entries as an object, with a broken one among them.
fn with_junk<T: Json>(entries: Map<Text, T>, place: u8, value: Str) -> Text {
  var written = entries.map((key, entry) => "{json.quote(key)}:{json.encode(entry)}")
  written.insert(Int(place) % (written.size + 1), `"broken":` + value)
  "\{{written.join(",")}}"
}

test "whatever is put in place of a try or a ribbon, all the others are read" (
  tries: List<Try>,
  won: List<Ribbon>,
  place: u8,
) {
  save = save_of(tries, won)
  (attempts, ribbons) = (json.encode(save.attempts), json.encode(save.ribbons))
  for value in junk {
    (bad_tries, bad_ribbons) =
      (with_junk(save.attempts, place, value), with_junk(save.ribbons, place, value))
    for (one, other) in [(bad_tries, ribbons), (attempts, bad_ribbons), (bad_tries, bad_ribbons)] {
      found = Progress.read(`{"attempts":` + one + `,"ribbons":` + other + "}")
      expect found == Progress { ..save, is_damaged: true }
    }
  }
}

test "if all the tries or all the ribbons can't be read, the others are kept" {
  value = each("7", `"gld"`, `["gold"]`, `"\ud800"`, `{"\ud800":7}`)
  expect Progress.read(`{"attempts":` + value + `,"ribbons":{"3":"gold"}}`)
    == Progress { ribbons: Map.of(["3"], key => (Text(key), Ribbon.gold)), is_damaged: true }
  expect Progress.read(`{"attempts":{"1":{}},"ribbons":` + value + "}")
    == Progress { attempts: Map.of(["1"], key => (Text(key), Attempt {})), is_damaged: true }
}

test "a field that's listed twice costs no other" {
  found = Progress.read(`{"attempts":{"1":{},"2":{},"2":{}},"ribbons":{"3":"gold","2":7,"2":7}}`)
  expect found?.attempts.keys() == ["1", "2"] and found?.ribbons.keys() == ["3"]
}

test "a misspelled edge or digit counts as damage, and the rest of its try is kept" {
  (damaged, kept) = each(
    (`{"edges":["north","est","west"]}`, Attempt { edges: ["north"] }),
    (`{"edges":["\ud800"]}`, Attempt {}),
    (`{"pencil":[-1,4,10]}`, Attempt { pencil: [0, 4, 0] }),
  )

  found = Progress.read(`{"attempts":{"1":` + damaged + "}}") else panic("it's an object")
  expect found.is_damaged and found.attempts["1"] == kept
}

test "text that isn't a JSON object can't be read at all" {
  expect Progress.read(each("", "null", "[]", "7", `{"attempts":{"1":{"edg`)) is none
}
