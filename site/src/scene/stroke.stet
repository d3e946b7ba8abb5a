// Measures a line that the player draws over the field. gesture.stet says what each kind does.
import ../rules/plot { Cell, Edge, Plot }
import ./layout { Area, Point, tile }

// Anything shorter is a tap.
const shortest_drag = 0.4 * tile

// `slip` is how far a tap may wander, which on small cells can be more than the shortest drag.
pub data Stroke { from: Point, to: Point, slip: F64 = 0.0 }

fn Stroke.span(self) -> Area {
  Area {
    left: min(@from.x, @to.x),
    top: min(@from.y, @to.y),
    right: max(@from.x, @to.x),
    bottom: max(@from.y, @to.y),
  }
}

pub fn Stroke.is_tap(self) -> Bool {
  max(@span().width(), @span().height()) < max(shortest_drag, @slip)
}

// Whether the line runs up or down from more than a cell beyond the field, as one does to scroll.
pub fn Stroke.is_swipe(self, field: Plot) -> Bool {
  Area.of(field).distance_to(@from) > tile and @span().height() >= @span().width()
}

// The cell where a tap came down, or the one under the middle of a longer line.
pub fn Stroke.cell(self) -> Cell {
  point = if @is_tap() { @from } else { @span().middle() }
  Cell { row: line_at(point.y), column: line_at(point.x) }
}

fn line_at(position: F64) -> Int { (position / tile).floor().to_int_clamped(-1, 1000) }

// The edge that the line runs along. It may go either way, and needn't cover the whole strip.
pub fn Stroke.edge(self, standing: Plot) -> Edge? {
  (span, crop, cell) = (@span(), Area.of(standing), @cell())
  touches_crop = span.left < crop.right
    and crop.left < span.right
    and span.top < crop.bottom
    and crop.top < span.bottom
  if standing.is_empty() or @is_tap() or not touches_crop { return none }

  if span.width() >= span.height() {
    if cell.row == standing.top { return :north }
    if cell.row == standing.bottom - 1 { return :south }
  } else {
    if cell.column == standing.left { return :west }
    if cell.column == standing.right - 1 { return :east }
  }

  none
}
