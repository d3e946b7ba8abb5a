import ./samples { clues_of, sample_clues }

// A try as the page would save it.
data Try { edges: List<Edge>, digits: List<Yield?>, ribbon: Ribbon, reached: List<List<Int>> }

fn save_of(tries: [Try], won: [Ribbon]) -> Progress {
  var save = Progress {}
  for index, one in tries {
    save.attempts["{index}"] = Attempt {
      edges: one.edges.map(edge => "{edge.name}"),
      pencil: one.digits.map(digit => digit else 0),
      ribbon: one.ribbon,
      reached: one.reached,
    }
  }

  for index, ribbon in won { save.ribbons["{index}"] = ribbon }

  save
}

test "a sound save is read as it was written, and written as it was read" (
  tries: List<Try>,
  won: List<Ribbon>,
) {
  save = save_of(tries, won)
  expect Reading.of(json.encode(save)) == Reading { progress: save }
  expect damaged(save).to_text() == json.encode(save)
}

fn damaged(progress: Progress) -> Reading { Reading { progress, is_damaged: true } }

// JSON that's neither a try nor a ribbon.
const junk: List<Text> = [
  "null",
  "7",
  "1e999",
  `"gld"`,
  `"\ud800"`,
  `["gold"]`,
  "[".repeat(2000) + "]".repeat(2000),
  `{"ribbon":"gld"}`,
  `{"ribbon":null}`,
  `{"ribbon":"gold","ribbon":"gold"}`,
  `{"edges":"north"}`,
  `{"edges":[1]}`,
  `{"pencil":[1.5]}`,
  `{"pencil":[99999999999999999999]}`,
  `{"reached":[0,0,4,4]}`,
  `{"hinted":{}}`,
]

// Writes these entries as an object, with a broken one among them.
fn with_junk<T: Json>(entries: Map<Text, T>, place: u8, value: Str) -> Text {
  var written = entries.map((key, entry) => "{json.quote(key)}:{json.encode(entry)}")
  written.insert(Int(place) % (written.size + 1), `"broken":` + value)
  "\{{written.join(",")}}"
}

test "whatever is put in place of a try or a ribbon, all the others are read" (
  tries: List<Try>,
  won: List<Ribbon>,
  place: u8,
) {
  save = save_of(tries, won)
  (attempts, ribbons) = (json.encode(save.attempts), json.encode(save.ribbons))
  for value in junk {
    (bad_tries, bad_ribbons) =
      (with_junk(save.attempts, place, value), with_junk(save.ribbons, place, value))
    for (one, other) in [(bad_tries, ribbons), (attempts, bad_ribbons), (bad_tries, bad_ribbons)] {
      found = Reading.of(`{"attempts":` + one + `,"ribbons":` + other + "}")
      expect found == damaged(save)
    }
  }
}

test "if all the tries or all the ribbons can't be read, the others are kept" {
  value = each("7", `"gld"`, `["gold"]`, `"\ud800"`, `{"\ud800":7}`)
  expect Reading.of(`{"attempts":` + value + `,"ribbons":{"3":"gold"}}`)
    == damaged(Progress { ribbons: Map.of(["3"], key => (Text(key), Ribbon.gold)) })
  expect Reading.of(`{"attempts":{"1":{}},"ribbons":` + value + "}")
    == damaged(Progress { attempts: Map.of(["1"], key => (Text(key), Attempt {})) })
}

test "a field that's listed twice costs no other" {
  found = Reading.of(`{"attempts":{"1":{},"2":{},"2":{}},"ribbons":{"3":"gold","2":7,"2":7}}`)
  expect found?.progress.attempts.keys() == ["1", "2"] and found?.progress.ribbons.keys() == ["3"]
}

test "a misspelled edge or digit counts as damage, and the rest of its try is kept" {
  (misspelled, kept) = each(
    (`{"edges":["north","est","west"]}`, Attempt { edges: ["north"] }),
    (`{"edges":["\ud800"]}`, Attempt {}),
    (`{"pencil":[-1,4,10]}`, Attempt { pencil: [0, 4, 0] }),
  )

  found = Reading.of(`{"attempts":{"1":` + misspelled + "}}") else panic("it's an object")
  expect found.is_damaged and found.progress.attempts["1"] == kept
}

test "text that isn't a JSON object can't be read at all" {
  expect Reading.of(each("", "null", "[]", "7", `{"attempts":{"1":{"edg`)) is none
}

test "a damaged save is kept only as far as it follows the rules" {
  saved = Attempt { edges: ["east", each("up", "north"), "west"], pencil: [each(-1, 10), 4] }
  resumed = resume(saved, sample_clues())
  expect Attempt.of(resumed, :gold) == Attempt { edges: ["east"], pencil: [0] }
}

test "a save with strips to spare, or too few digits, gives what it has" {
  saved = Attempt { edges: ["west", "west", "west", "west"], pencil: [7] }
  resumed = resume(saved, clues_of("1?3 ?56", [none, none, none]))
  expect Attempt.of(resumed, :gold) == Attempt { edges: ["west", "west", "west"], pencil: [7, 0] }
}
