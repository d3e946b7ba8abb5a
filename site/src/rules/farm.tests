import codec
import sha256
import ./samples { sketch }

test "a field's key leads back to it" (field: Field) { expect Field.from_key(field.key()) == field }

test "a key that names no field is refused" {
  key = each("", "0", "13", "-1", "huge-4", "small-", "small--1", "vast-100000", "2027-02-30")
  expect Field.from_key(key) is none
}

test "the buttons' fields are numbered from 200000 to 299999" {
  expect Field.of_size(:small, 0).key() == "small-200000"
  expect Field.of_size(:vast, 99_999).title() == "A vast field, no. 299999"
  expect Field.from_key(each("small-199999", "vast-300000")) is none
}

test "a number at either end of Int's range names no field" {
  expect Field.from_key("small-{each(Int.min_value(), Int.max_value())}") is none
}

test "only a date has a storm after it" {
  expect Field.from_key(each("-storm", "1-storm", "vast-7-storm", "2027-01-11-storm-storm")) is none
}

test "every size of field can be set" {
  acreage = each(Acreage.small, Acreage.broad, Acreage.vast)
  clues = Field.numbered(acreage, :plain, each(0..5)).puzzle().clues
  expect clues.smudges().size == acreage.recipe(:plain).smudges
}

// Links and saved games hold only a field's key, so a change to the setter would spoil them.
test "the season's fields stay as they were" {
  routes = SeasonField.all.map(
    field => Field.season(field)
      .puzzle().answer.passes
      .map(pass => pass.edge.name.first_bytes(1))
      .join("")
  )
  expect routes[..6] == ["newssn", "snwsn", "wnswsn", "newsww", "nweswnn", "swenwww"]
  expect routes[6..9] == ["nwwesweww", "wsneewww", "eeswesww"]
  expect routes[9..] == ["sswwseeeww", "nnewesewsww", "wsnnesswnn"]
}

fn linked(key: Str) -> Text {
  sketch((Field.from_key(key) else panic("{key} names no field")).puzzle().clues)
}

// These are the puzzles that the links gave when the game was first published.
test linked {
  "1"           => "9441 8579 2417 5468 | 18 24 ? 10 5 ? | every 3"
  "2"           => "3662 7645 4917 4572 | ? 17 ? 17 ? | every 3"
  "3"           => "94442 59218 74145 88394 | 29 ? 24 ? 10 ? | every 2"
  "4"           => "9875 227? 7551 9794 | 29 14 ? 16 7 ? | every 3"
  "5"           => "48659 775?2 54994 8863? | 32 ? 8 ? 11 7 ? | every 3"
  "6"           => "485?5 88138 99999 5?697 87149 | ? 26 ? 17 21 16 ? | every 3"
  "7"           => "6921863 4?97?76 76?46?4 4646645 | 35 ? 18 15 ? 11 16 11 10 | every 2"
  "8"           => "77433? 43?726 934?46 6?3788 495239 | 30 ? 18 20 14 12 9 20 | every 3"
  "9"           => "?78284 613662 9?5447 81914? 79?613 175562 | 26 29 ? 31 ? 15 10 ? | every 4"
  "10"          => "411?643 4386538 239935? 5?1775? 6112?62 5256766 | ? 20 ? 9 22 13 ? 14 ? 16 | every 3"
  "11"          => "6832477 5855713 9374872 94?763? ?135283 7?77635 5?16888 | ? ? 27 38 ? 22 ? 14 14 11 16 | every 4"
  "12"          => "61?7834 75729?3 1?1?27? 69?3988 1284525 7822458 ?355794 | 37 33 31 30 22 ? 21 15 15 22 | every 4"
  "small-0"     => "713?7 65185 73318 ?2627 | 21 11 15 ? 10 11 | every 3"
  "small-99999" => "44779 ?3899 69598 6?299 | 35 ? 20 16 ? 23 | every 3"
  "broad-4711"  => "3?1528 536838 936995 8193?? ?19267 | 22 23 28 ? 24 13 24 16 | every 3"
  "vast-99999"  => "?193663 6?64865 528?422 2138784 5?25732 ?7?9162 3539386 | 30 21 ? 25 25 22 ? 9 11 16 ? | every 4"
  "2027-03-01"  => "474583 7468?5 5?7146 178?6? 265282 | 19 29 ? 19 ? 25 25 | every 3"
  "2028-02-29"  => "374?48 5569?4 3414?6 61?348 371451 | ? 26 ? 21 12 ? 23 6 | every 3"
  "1969-12-31"  => "975?89 397482 ?752?8 692471 ?71616 | 26 ? 13 ? 17 ? 8 22 | every 3"
  "9999-12-31"  => "528823 5?4454 682?79 823?74 ?72334 | 27 26 ? 16 ? 12 12 ? | every 3"
}

// A change to a rare branch of the setter would spoil only some links, so this pins many.
test "six hundred links to plain fields keep their puzzles, and no two share one" {
  new_year = Date.parse("2027-01-01") else panic("that's a date")
  var keys = List<Text>()
  for day in 0..366 {
    keys.push("{new_year.plus_days(day) else panic("that's a date")}")
  }

  for acreage in Acreage.all {
    for number in 0..78 { keys.push("{acreage.name}-{number}") }
  }

  puzzles = keys.map(key => linked(key))
  expect Set.of(puzzles).size == 600
  expect codec.hex(sha256.sha256(puzzles.join("\n"))[..8]) == "420cadda257f3d33"
}

// These were first published with the fields that need the storm.
test "the links to stormy fields keep their puzzles, and no two share one" {
  expect linked("small-200000") == "?3866 25542 89326 ?8685 | ? 20 14 14 14 8 ? | every 3"
  expect linked("2027-01-11-storm")
    == "9?3?24 324393 776387 7584?? 795225 | ? 16 ? 21 13 21 8 ? | every 3"
  var keys = List<Text>()
  for acreage in Acreage.all {
    for number in 200_000..200_050 { keys.push("{acreage.name}-{number}") }
  }

  puzzles = keys.map(key => linked(key))
  expect Set.of(puzzles).size == keys.size
  expect codec.hex(sha256.sha256(puzzles.join("\n"))[..8]) == "1ef0094b2d982d7b"
}

// A player whose page is newer than a friend's still has to get the same field of the day.
test "each day of 2027 keeps the field that its button gave, and no two share one" {
  days = (Date.of(2027, 1, 1) else panic("that's a date")).through(
    Date.of(2027, 12, 31) else panic("that's a date")
  )
  puzzles = days.map(day => linked(Field.of_the_day(day).key()))
  expect Set.of(puzzles).size == 365
  expect codec.hex(sha256.sha256(puzzles.join("\n"))[..8]) == "a2a92f487973ffba"
}
