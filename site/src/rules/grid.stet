// A field's yields, some of which may be missing.
import ./plot { Cell, Plot }

pub const least_yield = 1
pub const greatest_yield = 9

pub type Yield = Int where least_yield <= it <= greatest_yield

pub data Grid { yields: Map<Cell, Yield> = Map() }

pub fn Grid.at(self, cell: Cell) -> Yield? { @yields.get(cell) }

// The sum of the yields that aren't missing.
pub fn Grid.total(self, cells: [Cell]) -> Int { cells.sum(cell => @at(cell) else 0) }

// How many of these cells have no yield.
pub fn Grid.gaps(self, cells: [Cell]) -> Int { cells.count(cell => @at(cell) is none) }

// Whether the gaps among these cells leave room for them to add up to this load.
pub fn Grid.could_weigh(self, cells: [Cell], load: Int) -> Bool {
  gaps = @gaps(cells)
  gaps * least_yield <= load - @total(cells) <= gaps * greatest_yield
}

// What `could_weigh` means: the load is from the least to the most that these cells could weigh.
pub spec fn Grid.has_room_for(self, cells: [Cell], load: Int) -> Bool {
  @total(cells) + @gaps(cells) <= load <= @total(cells) + 9 * @gaps(cells)
}

// Whether this has a yield for each of these cells, and changes none that `smudged` has.
pub fn Grid.restores(self, smudged: Grid, cells: [Cell]) -> Bool {
  cells.all(
    cell => @at(cell) is not none and (smudged.at(cell) is none or smudged.at(cell) == @at(cell))
  )
}

// `could_weigh` never rules out a weight that the cells really have.
pub proof fn allows_true_weight(smudged: Grid, whole: Grid, cells: [Cell]) {
  require whole.restores(smudged, cells)
  claim smudged.could_weigh(cells, whole.total(cells))

  if cells.size > 0 { allows_true_weight(smudged, whole, cells[1..]) }
}

// A weight settles a strip's only gap.
pub proof fn weight_settles_gap(smudged: Grid, one: Grid, other: Grid, cells: [Cell]) {
  require one.restores(smudged, cells) and other.restores(smudged, cells)
  claim if smudged.gaps(cells) == 0 { one.total(cells) == other.total(cells) }
  claim if smudged.gaps(cells) <= 1 and one.total(cells) == other.total(cells) {
    every cell in cells { one.at(cell) == other.at(cell) }
  }

  if cells.size > 0 { weight_settles_gap(smudged, one, other, cells[1..]) }
}

// A strip's weight depends on its own cells alone.
pub proof fn weighs_alike(one: Grid, other: Grid, cells: [Cell]) {
  require every cell in cells { one.at(cell) == other.at(cell) }
  claim one.total(cells) == other.total(cells)
}

// At how many of these cells two grids disagree.
pub spec fn Grid.differences(self, other: Grid, cells: [Cell]) -> Int {
  cells.count(cell => @at(cell) != other.at(cell))
}

// Putting one cell right leaves fewer that are wrong.
pub proof fn mends_one(before: Grid, after: Grid, right: Grid, cells: [Cell], mended: Cell) {
  require before.at(mended) != right.at(mended) and after.at(mended) == right.at(mended)
  require every cell: Cell { cell == mended or after.at(cell) == before.at(cell) }
  claim after.differences(right, cells) == before.differences(right, cells) - cells.count_of(mended)

  if cells.size > 0 { mends_one(before, after, right, cells[1..], mended) }
}
