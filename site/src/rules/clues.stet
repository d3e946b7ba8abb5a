// What the player is told, and what it takes to explain it.
import ./grid { Grid }
import ./plot { Cell, Pass, Plot }
import ./storm { Storm }

// `printed` leaves out the smudged yields. `loads` has a ticket for each pass, which is none if
// its weight was washed out.
pub data Clues { field: Plot, printed: Grid, loads: List<Int?>, storm: Storm }

// An account of a harvest: the passes in order, and every yield.
pub data Answer { passes: List<Pass>, yields: Grid }

pub spec fn Clues.is_smudge(self, cell: Cell) -> Bool {
  @field.has(cell) and @printed.at(cell) is none
}

// The smudged cells, in reading order.
pub fn Clues.smudges(self) -> List<Cell> {
  claim every cell: Cell { result.has(cell) == @is_smudge(cell) }
  claim every later in 0..result.size {
    every earlier in 0..later { result[earlier] != result[later] }
  }

  @field.cells().filter(cell => @printed.at(cell) is none)
}

// The same clues, with a storm that doesn't move until the last pass is over.
pub fn Clues.without_storm(self) -> Clues {
  claim identical(result, Clues { ..self, storm: result.storm })
  claim every passes_done in 0..=@loads.size { result.storm.front(passes_done) == 0 }

  Clues { ..self, storm: Storm { pace: @loads.size + 1 } }
}

// Whether this order of strips would fit if there were no storm, with some digits in the smudges.
pub spec fn Clues.fit_but_for_the_storm(self, passes: [Pass]) -> Bool {
  passes.size == @loads.size
    and @field.is_shaved_by(passes)
    and @field.after(passes, passes.size).is_empty()
    and every turn, ticket in @loads {
      if ticket is some(load) { @printed.has_room_for(passes[turn].strip().cells(), load) }
    }
}

// This is the only judge of an answer, for the setter and the player alike.
pub fn Clues.accept(self, answer: Answer) -> Bool {
  passes = answer.passes
  if passes.size != @loads.size or not @field.is_shaved_by(passes) { return false }
  if not @field.after(passes, passes.size).is_empty() { return false }
  if not answer.yields.restores(@printed, @field.cells()) { return false }

  for turn, pass in passes {
    if @storm.catches(pass.standing, turn) { return false }
    if @loads[turn] is some(load) and answer.yields.total(pass.strip().cells()) != load {
      return false
    }
  }

  true
}

// These are the three rules of SPEC.md, for any answer that's accepted.
pub proof fn keeps_the_rules(clues: Clues, answer: Answer, cell: Cell) {
  require clues.accept(answer)

  // Every cell is harvested exactly once.
  claim answer.passes.count(pass => pass.strip().has(cell))
    == if clues.field.has(cell) { 1 } else { 0 }

  // That's before the storm reaches it.
  claim every turn, pass in answer.passes {
    if pass.strip().has(cell) { cell.column >= turn / clues.storm.pace }
  }

  // Each load equals its strip's sum.
  claim every turn, ticket in clues.loads {
    if ticket is some(load) {
      load
        == answer.passes[turn].strip().cells().sum(each_cell => answer.yields.at(each_cell) else 0)
    }
  }

  plot.cuts_once(clues.field, answer.passes, answer.passes.size, cell)
}

// No harvest that keeps those rules is refused. Otherwise a puzzle that has just one answer for
// `accept` could have a second one for a player.
pub proof fn asks_nothing_more(clues: Clues, answer: Answer) {
  spec passes = answer.passes

  require passes.size == clues.loads.size and clues.field.is_shaved_by(passes)
  require every cell in clues.field.cells() {
    answer.yields.at(cell) is some(amount) and (clues.printed.at(cell) else amount) == amount
  }

  require every cell in clues.field.cells() {
    any turn, pass in passes {
      pass.strip().has(cell) and cell.column >= turn / clues.storm.pace
    }
  }

  require every turn, ticket in clues.loads {
    if ticket is some(load) { load == answer.yields.total(passes[turn].strip().cells()) }
  }

  claim clues.accept(answer)

  // Whatever stands has a north-west corner, which a later pass cuts in time.
  prove every count in 0..=passes.size { is_bare_or_in_time(clues, passes, count) } by {
    spec standing = clues.field.after(passes, count)
    spec corner = Cell { row: standing.top, column: standing.left }
    plot.cuts_once(clues.field, passes, count, corner)
    if not standing.is_empty() { prove clues.field.cells().has(corner) }
  }
}

spec fn is_bare_or_in_time(clues: Clues, passes: [Pass], count: Int) -> Bool {
  standing = clues.field.after(passes, count)
  standing.is_empty() or (count < passes.size and standing.left >= count / clues.storm.pace)
}
