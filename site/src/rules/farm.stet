// The fields that can be played: a season of twelve, one for each day, and any number by seed.
import time { Date }
import ./puzzle { Puzzle }
import ./setter { Recipe }

pub type Acreage = small | broad | vast

pub fn Acreage.recipe(self) -> Recipe {
  match self {
    :small => Recipe { rows: 4, columns: 5, pace: 3, smudges: 2, sowings: 4, drafts: 2 }
    :broad => Recipe { rows: 5, columns: 6, pace: 3, smudges: 4, sowings: 8, drafts: 3 }
    :vast => Recipe { rows: 7, columns: 7, pace: 4, smudges: 6, sowings: 10, drafts: 3 }
  }
}

fn Acreage.stormy_recipe(self) -> Recipe { Recipe { ..@recipe(), must_need_storm: true } }

// The seeds were picked by hand. The first four fields teach one thing each, and after those the
// false trails grow.
pub table SeasonField | title: Str | rows: Int | columns: Int | pace: Int | smudges: Int
    | sowings: Int | seed: Int {
  paddock | "Home Paddock"   | 4 | 4 | 3 | 0 | 1  | 24
  puddle  | "Puddle Lane"    | 4 | 4 | 3 | 0 | 1  | 29
  squall  | "Squall Corner"  | 4 | 5 | 2 | 0 | 3  | 14
  thumb   | "Muddy Thumb"    | 4 | 4 | 3 | 1 | 1  | 9
  lark    | "Lark Rise"      | 4 | 5 | 3 | 2 | 4  | 2
  mill    | "Mill Piece"     | 5 | 5 | 3 | 2 | 6  | 2
  acre    | "Long Acre"      | 4 | 7 | 2 | 4 | 8  | 14
  rook    | "Rook Hollow"    | 5 | 6 | 3 | 4 | 8  | 0
  glebe   | "The Glebe"      | 6 | 6 | 4 | 4 | 8  | 13
  thunder | "Thunder Down"   | 6 | 7 | 3 | 5 | 10 | 4
  gallows | "Gallows Hill"   | 7 | 7 | 4 | 5 | 10 | 0
  sheaf   | "The Last Sheaf" | 7 | 7 | 4 | 7 | 12 | 0
}

pub const seed_count = 100_000

pub type Seed = Int where 0 <= it < seed_count

// The seeds between Seed's and these are those of the days from 1970 to 2243.
const first_stormy_seed = 200_000

pub type StormySeed = Int where first_stormy_seed <= it < first_stormy_seed + seed_count

// A stormy field always needs the storm. No button gives a plain wild one, but older links do.
pub type Field =
  | season(SeasonField)
  | daily(Date)
  | stormy_daily(Date)
  | wild(Acreage, Seed)
  | stormy_wild(Acreage, StormySeed)

pub fn SeasonField.number(self) -> Int { Int(self) + 1 }

// That the setter finds a puzzle at all is only tested.
spec fn Field.needs_storm(self) -> Bool {
  if @puzzle() returns made { made.needs_storm() }
}

// A day keeps its plain field if that needs the storm.
pub fn Field.of_the_day(day: Date) -> Field {
  claim result.needs_storm()
  claim result == Field.daily(day) or result == Field.stormy_daily(day)
  claim if Field.daily(day).needs_storm() { result == Field.daily(day) }

  if Field.daily(day).puzzle().needs_storm() { :daily(day) } else { :stormy_daily(day) }
}

// The new field of this size that a random draw gives.
pub fn Field.drawn(acreage: Acreage, draw: Seed) -> Field {
  claim result.needs_storm()

  :stormy_wild(acreage, first_stormy_seed + draw)
}

pub fn Field.puzzle(self) -> Puzzle {
  claim if self is :stormy_daily(_) | :stormy_wild(_, _) { result.needs_storm() }

  match self {
    :season(field) => setter.set_puzzle(field.recipe(), field.seed)
    :daily(day) => setter.set_puzzle(Acreage.broad.recipe(), seed_of(day))
    :stormy_daily(day) => setter.set_puzzle(Acreage.broad.stormy_recipe(), seed_of(day))
    :wild(acreage, seed) => setter.set_puzzle(acreage.recipe(), seed)
    :stormy_wild(acreage, seed) => setter.set_puzzle(acreage.stormy_recipe(), seed)
  }
}

fn seed_of(day: Date) -> Int { seed_count + day.day_number() }

fn SeasonField.recipe(self) -> Recipe {
  Recipe {
    rows: @rows,
    columns: @columns,
    pace: @pace,
    smudges: @smudges,
    sowings: @sowings,
    drafts: 1,
  }
}

pub fn Field.title(self) -> Text {
  match self {
    :season(field) => "{field.number()}. {field.title}"
    :daily(day) | :stormy_daily(day) => "Field of the day, {day}"
    :wild(acreage, seed) => "A {acreage.name} field, no. {seed}"
    :stormy_wild(acreage, seed) => "A {acreage.name} field, no. {seed}"
  }
}

// The field's name in an address, and in what's saved.
pub fn Field.key(self) -> Text {
  match self {
    :season(field) => "{field.number()}"
    :daily(day) => "{day}"
    :stormy_daily(day) => "{day}-storm"
    :wild(acreage, seed) => "{acreage.name}-{seed}"
    :stormy_wild(acreage, seed) => "{acreage.name}-{seed}"
  }
}

pub fn Field.from_key(key: Str) -> Field? {
  if Date.parse(key) is some(day) { return :daily(day) }
  if key.strip_suffix("-storm") is some(date) { return :stormy_daily(try Date.parse(date)) }
  if key.cut('-') is (name, some(digits)) {
    (acreage, number) = (try Acreage.from_name(name), try digits.to_int())
    if StormySeed.of(number) is some(seed) { return :stormy_wild(acreage, seed) }
    return :wild(acreage, try Seed.of(number))
  }

  :season(try SeasonField.all.first_where(field => key == "{field.number()}"))
}
