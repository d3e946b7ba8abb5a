// The scene is drawn in its own units, from the field's north-west corner. This fits it to a
// canvas.
import ../rules/plot { Cell, Plot }

// The side of a cell, in the scene's units.
pub const tile = 100.0

const largest_cell_pixels = 104.0

pub data Point { x: F64, y: F64 }

pub data Area { left: F64, top: F64, right: F64, bottom: F64 }

pub fn Area.of(plot: Plot) -> Area {
  Area {
    left: F64(plot.left) * tile,
    top: F64(plot.top) * tile,
    right: F64(plot.right) * tile,
    bottom: F64(plot.bottom) * tile,
  }
}

pub fn Area.width(self) -> F64 { @right - @left }

pub fn Area.height(self) -> F64 { @bottom - @top }

pub fn Area.middle(self) -> Point {
  Point { x: (@left + @right) / 2.0, y: (@top + @bottom) / 2.0 }
}

pub fn Area.has(self, point: Point) -> Bool {
  @left <= point.x < @right and @top <= point.y < @bottom
}

pub fn Area.distance_to(self, point: Point) -> F64 {
  across = max(max(@left - point.x, point.x - @right), 0.0)
  down = max(max(@top - point.y, point.y - @bottom), 0.0)
  (across * across + down * down).sqrt()
}

pub fn Area.grown(self, by: F64) -> Area {
  Area { left: @left - by, top: @top - by, right: @right + by, bottom: @bottom + by }
}

pub fn middle_of(cell: Cell) -> Point {
  Point { x: (F64(cell.column) + 0.5) * tile, y: (F64(cell.row) + 0.5) * tile }
}

// `origin` is the pixel at the field's corner, and `scale` is the pixels in one of the scene's
// units.
pub data Layout { width: F64, height: F64, origin: Point, scale: F64 }

// Centers the field, with room round it for the labels and the edges' buttons.
pub fn Layout.new(field: Plot, width: F64, height: F64) -> Layout {
  (rows, columns) = (F64(field.height()), F64(field.width()))
  side_margin = (width * 0.14).clamp(58.0, 110.0)
  end_margin = (height * 0.14).clamp(62.0, 84.0)
  fitting = min((width - 2.0 * side_margin) / columns, (height - 2.0 * end_margin) / rows)
  cell = fitting.floor().clamp(1.0, largest_cell_pixels)
  origin = Point {
    x: ((width - cell * columns) / 2.0).round(),
    y: ((height - cell * rows) / 2.0).round(),
  }

  Layout { width, height, origin, scale: cell / tile }
}

pub fn Layout.to_scene(self, x: F64, y: F64) -> Point {
  Point { x: (x - @origin.x) / @scale, y: (y - @origin.y) / @scale }
}

pub fn Layout.to_pixels(self, point: Point) -> Point {
  Point { x: @origin.x + point.x * @scale, y: @origin.y + point.y * @scale }
}

// All of the scene that the canvas shows.
pub fn Layout.visible(self) -> Area {
  (first, last) = (@to_scene(0.0, 0.0), @to_scene(@width, @height))
  Area { left: first.x, top: first.y, right: last.x, bottom: last.y }
}
