// The field itself: stubble underneath, and wheat on top wherever it still stands.
import browser
import ../rules/plot { Cell, Plot }
import ./brush { Pen, noise }
import ./layout { Area, Point, tile }

// A cell has this many ears along each side, and none in the middle, where its number goes.
const ears_across = 5

pub fn paint_stubble(pen: Pen, field: Plot) {
  area = Area.of(field)
  brush.fill(pen, "#5d4527", area.grown(6.0), radius: 10.0)
  brush.fill(pen, "#80623a", area, radius: 5.0)
  brush.lines(pen, "rgb(226 192 118 / 0.3)", 2.0, () => {
    for root in field.cells().flat_map(roots_in) { brush.add_line(pen, root.x, root.y, 0.5, -5.0) }
  })
}

pub fn paint_wheat(pen: Pen, plot: Plot, seconds: F64) {
  cells = plot.cells()
  for cell in cells {
    color = if (cell.row + cell.column) % 2 == 0 { "#f0c555" } else { "#e6b643" }
    brush.block(pen, color, F64(cell.column) * tile, F64(cell.row) * tile, tile, tile)
  }

  roots = cells.flat_map(roots_in)
  brush.lines(pen, "#c8932c", 1.6, () => {
    for root in roots {
      brush.add_line(pen, root.x, root.y + 4.0, lean(root, seconds), -10.0)
    }
  })

  brush.lines(pen, "#fbe08a", 4.2, () => {
    for root in roots {
      bend = lean(root, seconds)
      brush.add_line(pen, root.x + bend, root.y - 5.0, bend * 0.9, -6.0)
    }
  })
}

fn roots_in(cell: Cell) -> List<Point> {
  var roots = List<Point>()
  spacing = tile / F64(ears_across)
  for down in 0..ears_across {
    for across in 0..ears_across {
      if 0 < down < ears_across - 1 and 0 < across < ears_across - 1 { continue }
      (column, row) = (cell.column * ears_across + across, cell.row * ears_across + down)
      x = (F64(column) + 0.15 + noise(column, row) * 0.45) * spacing
      roots.push(Point { x, y: (F64(row) + 0.5 + noise(row, column + 50) * 0.3) * spacing })
    }
  }

  roots
}

// Gusts run through the wheat from the west.
fn lean(root: Point, seconds: F64) -> F64 {
  2.2 + 2.6 * (seconds * 1.9 - root.x / 70.0 + root.y / 160.0).sin()
}
