// The fields that can be played: a season of twelve, one for each day, and numbered ones in three
// sizes.
import time { Date }
import ./puzzle { Puzzle }
import ./setter { Recipe }

pub type Acreage = small | broad | vast

// A stormy field always needs the storm, and a plain one may or may not.
pub type Series = plain | stormy

fn Acreage.recipe(self, series: Series) -> Recipe {
  sized = match self {
    :small => Recipe { rows: 4, columns: 5, pace: 3, smudges: 2, sowings: 4, drafts: 2 }
    :broad => Recipe { rows: 5, columns: 6, pace: 3, smudges: 4, sowings: 8, drafts: 3 }
    :vast => Recipe { rows: 7, columns: 7, pace: 4, smudges: 6, sowings: 10, drafts: 3 }
  }

  Recipe { ..sized, must_need_storm: series == :stormy }
}

// The seeds were picked by hand. The first four fields teach one thing each, and after those the
// false trails grow.
pub table SeasonField | title: Str | rows: Int | columns: Int | pace: Int | smudges: Int
    | sowings: Int | seed: Int {
  paddock | "Home Paddock"   | 4 | 4 | 3 | 0 | 1  | 24
  puddle  | "Puddle Lane"    | 4 | 4 | 3 | 0 | 1  | 29
  squall  | "Squall Corner"  | 4 | 5 | 2 | 0 | 3  | 14
  thumb   | "Muddy Thumb"    | 4 | 4 | 3 | 1 | 1  | 9
  lark    | "Lark Rise"      | 4 | 5 | 3 | 2 | 4  | 2
  mill    | "Mill Piece"     | 5 | 5 | 3 | 2 | 6  | 2
  acre    | "Long Acre"      | 4 | 7 | 2 | 4 | 8  | 14
  rook    | "Rook Hollow"    | 5 | 6 | 3 | 4 | 8  | 0
  glebe   | "The Glebe"      | 6 | 6 | 4 | 4 | 8  | 13
  thunder | "Thunder Down"   | 6 | 7 | 3 | 5 | 10 | 4
  gallows | "Gallows Hill"   | 7 | 7 | 4 | 5 | 10 | 0
  sheaf   | "The Last Sheaf" | 7 | 7 | 4 | 7 | 12 | 0
}

// Outside the season, the setter's seeds fall in three ranges. A numbered field's seed is its
// number. A day has the same seed in both series, and one outside these years strays into the next
// range.
const first_plain_seed = 0         // Numbered fields that only older links give.
const first_daily_seed = 100_000   // The days from 1970 to 2243.
const first_stormy_seed = 200_000  // Numbered fields that the buttons give.

pub const fields_in_series = 100_000

// A numbered field's place in its series, counting from 0.
pub type Place = Int where 0 <= it < fields_in_series

fn Series.number_at(self, place: Place) -> Int {
  place + if self == :stormy { first_stormy_seed } else { first_plain_seed }
}

pub type Field = season(SeasonField) | daily(Date, Series) | numbered(Acreage, Series, Place)

pub fn SeasonField.number(self) -> Int { Int(self) + 1 }

// That the setter finds a puzzle at all is only tested.
spec fn Field.needs_storm(self) -> Bool {
  if @puzzle() returns made { made.needs_storm() }
}

// A day keeps its plain field if that needs the storm.
pub fn Field.of_the_day(day: Date) -> Field {
  claim result.needs_storm()
  claim result == Field.daily(day, :plain) or result == Field.daily(day, :stormy)
  claim if Field.daily(day, :plain).needs_storm() { result == Field.daily(day, :plain) }

  plain = Field.daily(day, :plain)
  if plain.puzzle().needs_storm() { plain } else { :daily(day, :stormy) }
}

// The numbered field that a size's button gives, for a place that's been picked at random.
pub fn Field.of_size(acreage: Acreage, place: Place) -> Field {
  claim result.needs_storm()

  :numbered(acreage, :stormy, place)
}

pub fn Field.puzzle(self) -> Puzzle {
  claim if self is :daily(_, :stormy) | :numbered(_, :stormy, _) { result.needs_storm() }

  (recipe, seed) = match self {
    :season(field) => (field.recipe(), field.seed)
    :daily(day, series) => (Acreage.broad.recipe(series), first_daily_seed + day.day_number())
    :numbered(acreage, series, place) => (acreage.recipe(series), series.number_at(place))
  }

  setter.set_puzzle(recipe, seed)
}

fn SeasonField.recipe(self) -> Recipe {
  Recipe {
    rows: @rows,
    columns: @columns,
    pace: @pace,
    smudges: @smudges,
    sowings: @sowings,
    drafts: 1,
  }
}

pub fn Field.title(self) -> Text {
  match self {
    :season(field) => "{field.number()}. {field.title}"
    :daily(day, _) => "Field of the day, {day}"
    :numbered(acreage, series, place) => "A {acreage.name} field, no. {series.number_at(place)}"
  }
}

// The field's name in an address, and in what's saved.
pub fn Field.key(self) -> Text {
  match self {
    :season(field) => "{field.number()}"
    :daily(day, series) => if series == :stormy { "{day}-storm" } else { "{day}" }
    :numbered(acreage, series, place) => "{acreage.name}-{series.number_at(place)}"
  }
}

pub fn Field.from_key(key: Str) -> Field? {
  if Date.parse(key) is some(day) { return :daily(day, :plain) }
  if key.strip_suffix("-storm") is some(date) { return :daily(try Date.parse(date), :stormy) }
  if key.cut('-') is (name, some(digits)) {
    (acreage, number) = (try Acreage.from_name(name), try digits.to_int())
    series = if number >= first_stormy_seed { Series.stormy } else { Series.plain }
    return :numbered(acreage, series, try Place.of(number - series.number_at(0)))
  }

  :season(try SeasonField.all.first_where(field => key == "{field.number()}"))
}
