// Puts the scene together, from the ground up.
import browser
import ../rules/board { Board }
import ./brush { Pen }
import ./crop
import ./land
import ./layout { Area, Layout }
import ./marks

// All that one frame shows. `seconds` moves the wind and the weather.
pub data Scene { board: Board, seconds: F64 }

pub fn paint(pen: Pen, view: Layout, scene: Scene) {
  field = scene.board.clues.field
  pen.save()
  pen.translate(view.origin.x, view.origin.y)
  pen.scale(view.scale, view.scale)
  pen.line_cap = :round
  pen.line_join = :round

  land.paint(pen, view, field)
  crop.paint_stubble(pen, field)
  crop.paint_wheat(pen, scene.board.standing(), scene.seconds)
  marks.paint_bearings(pen, field, view)
  marks.paint_yields(pen, scene.board)
  for turn in 0..scene.board.passes.size { marks.paint_strip(pen, scene.board, turn) }
  pen.restore()
}
