// The geometry of a harvest: rectangles of cells, and the strips that come off their edges.

// Rows count from the north, and columns from the west.
pub data Cell { row: Int, column: Int }

pub type Edge = north | east | south | west

// A rectangle of cells. `bottom` and `right` are just past its last row and column.
pub data Plot { top: Int, left: Int, bottom: Int, right: Int }

pub fn Plot.height(self) -> Int { @bottom - @top }

pub fn Plot.width(self) -> Int { @right - @left }

pub fn Plot.is_empty(self) -> Bool { @bottom <= @top or @right <= @left }

pub fn Plot.has(self, cell: Cell) -> Bool {
  @top <= cell.row < @bottom and @left <= cell.column < @right
}

// The cells in reading order.
pub fn Plot.cells(self) -> List<Cell> {
  claim every cell: Cell { result.has(cell) == @has(cell) }

  // No cell is listed twice, so none counts twice in a load.
  claim every later in 0..result.size {
    every earlier in 0..later { result[earlier] != result[later] }
  }

  var cells = List<Cell>()
  for row in @top..@bottom {
    invariant every listed in cells { listed.row < row }

    for column in @left..@right { cells.push(Cell { row, column }) }
  }

  cells
}

// A last row is both the north edge and the south edge. So that one strip never counts as two
// answers, a last row is called north, and a last column or a last cell is called west.
pub fn Plot.usual_name(self, edge: Edge) -> Edge {
  match edge {
    :north | :south if @height() == 1 => if @width() == 1 { :west } else { :north }
    :east if @width() == 1 => :west
    else => edge
  }
}

// One trip of a combine along an edge of what was standing.
pub data Pass { standing: Plot, edge: Edge }

// Whether there's something to cut, and the edge goes by its usual name.
pub fn Pass.is_proper(self) -> Bool {
  not @standing.is_empty() and @standing.usual_name(@edge) == @edge
}

// The cells that this pass cuts.
pub fn Pass.strip(self) -> Plot {
  match @edge {
    :north => Plot { ..@standing, bottom: @standing.top + 1 }
    :east => Plot { ..@standing, left: @standing.right - 1 }
    :south => Plot { ..@standing, top: @standing.bottom - 1 }
    :west => Plot { ..@standing, right: @standing.left + 1 }
  }
}

// The cells that this pass leaves standing.
pub fn Pass.rest(self) -> Plot {
  match @edge {
    :north => Plot { ..@standing, top: @standing.top + 1 }
    :east => Plot { ..@standing, right: @standing.right - 1 }
    :south => Plot { ..@standing, bottom: @standing.bottom - 1 }
    :west => Plot { ..@standing, left: @standing.left + 1 }
  }
}

// A pass takes one whole row or column, on the side that it names, and leaves all the rest.
pub proof fn takes_a_whole_edge(pass: Pass, cell: Cell) {
  require not pass.standing.is_empty()

  spec is_outermost = match pass.edge {
    :north => cell.row == pass.standing.top
    :east => cell.column + 1 == pass.standing.right
    :south => cell.row + 1 == pass.standing.bottom
    :west => cell.column == pass.standing.left
  }

  claim pass.strip().has(cell) == (pass.standing.has(cell) and is_outermost)
  claim pass.rest().has(cell) == (pass.standing.has(cell) and not is_outermost)
}

// The pass along an edge, under its usual name.
pub fn Plot.pass_along(self, edge: Edge) -> Pass {
  claim result.standing == self
  claim @is_empty() or result.is_proper()
  claim result.strip() == Pass { standing: self, edge }.strip()

  Pass { standing: self, edge: @usual_name(edge) }
}

// What stands in this field after the first `count` passes.
pub fn Plot.after(self, passes: [Pass], count: Int) -> Plot {
  if count == 0 { self } else { passes[count - 1].rest() }
}

// Whether one of these passes leaves just this plot standing.
pub spec fn leaves(passes: [Pass], plot: Plot) -> Bool { passes.any(pass => pass.rest() == plot) }

// Whether each pass takes a whole edge of just what the ones before it left in this field.
pub fn Plot.is_shaved_by(self, passes: [Pass]) -> Bool {
  for turn, pass in passes {
    if pass.standing != @after(passes, turn) or not pass.is_proper() { return false }
  }

  true
}

// However a field is shaved, each of its cells is either still standing or was cut exactly once,
// and nothing outside it is cut.
pub proof fn cuts_once(field: Plot, passes: [Pass], count: Int, cell: Cell) {
  require field.is_shaved_by(passes) and 0 <= count <= passes.size

  spec cuts = passes[..count].count(pass => pass.strip().has(cell))
  spec is_standing = field.after(passes, count).has(cell)
  claim cuts == if field.has(cell) and not is_standing { 1 } else { 0 }
  claim if is_standing { field.has(cell) }

  if count > 0 { cuts_once(field, passes, count - 1, cell) }
}

// No strip reaches outside the field.
pub proof fn strips_lie_inside(field: Plot, passes: [Pass]) {
  require field.is_shaved_by(passes)
  claim every turn, pass in passes {
    every cell: Cell {
      if pass.strip().has(cell) { field.has(cell) }
    }
  } by {
    cuts_once(field, passes, turn, cell)
  }
}
