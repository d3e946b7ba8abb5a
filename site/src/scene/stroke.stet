// Reads a line that the player draws over the field as one of its edges.
import ../rules/plot { Cell, Edge, Plot }
import ./layout { Area, Point, tile }

// Anything shorter is a tap.
const shortest_drag = 0.4 * tile

pub data Stroke { from: Point, to: Point }

fn Stroke.span(self) -> Area {
  Area {
    left: min(@from.x, @to.x),
    top: min(@from.y, @to.y),
    right: max(@from.x, @to.x),
    bottom: max(@from.y, @to.y),
  }
}

pub fn Stroke.is_tap(self) -> Bool { max(@span().width(), @span().height()) < shortest_drag }

// The cell under the middle of the line.
pub fn Stroke.cell(self) -> Cell {
  middle = @span().middle()
  Cell { row: line_at(middle.y), column: line_at(middle.x) }
}

fn line_at(position: F64) -> Int { (position / tile).floor().to_int_clamped(-1, 1000) }

// The edge that the line runs along. It may go either way, and needn't cover the whole strip.
pub fn Stroke.edge(self, standing: Plot) -> Edge? {
  (span, crop, cell) = (@span(), Area.of(standing), @cell())
  touches_crop = span.left < crop.right
    and crop.left < span.right
    and span.top < crop.bottom
    and crop.top < span.bottom
  if standing.is_empty() or @is_tap() or not touches_crop { return none }

  if span.width() >= span.height() {
    if cell.row == standing.top { return :north }
    if cell.row == standing.bottom - 1 { return :south }
  } else {
    if cell.column == standing.left { return :west }
    if cell.column == standing.right - 1 { return :east }
  }

  none
}
