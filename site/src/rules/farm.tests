test "a field's key leads back to it" (field: Field) { expect Field.from_key(field.key()) == field }

test "a key that names no field is refused" {
  key = each("", "0", "13", "-1", "huge-4", "small-", "small--1", "vast-100000", "2027-02-30")
  expect Field.from_key(key) is none
}

test "every size of field can be set" {
  acreage = each(Acreage.small, Acreage.broad, Acreage.vast)
  clues = Field.wild(acreage, each(0..5)).puzzle().clues
  expect clues.smudges().size == acreage.recipe().smudges
}

// Links and saved games hold only a field's key, so a change to the setter would spoil them.
test "the season's fields stay as they were" {
  routes = SeasonField.all.map(
    field => Field.season(field)
      .puzzle().answer.passes
      .map(pass => pass.edge.name.first_bytes(1))
      .join("")
  )
  expect routes[..6] == ["newssn", "snwsn", "wnswsn", "newsww", "nweswnn", "swenwww"]
  expect routes[6..9] == ["nwwesweww", "wsneewww", "eeswesww"]
  expect routes[9..] == ["sswwseeeww", "nnewesewsww", "wsnnesswnn"]
}
