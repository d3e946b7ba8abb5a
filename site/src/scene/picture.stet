// Puts the scene together, from the ground up.
import browser
import ../rules/board { Board }
import ../rules/plot { Cell, Edge }
import ../rules/timeline
import ./brush { Pen }
import ./combine { Drive }
import ./crop
import ./land
import ./layout { Area, Layout, tile }
import ./marks
import ./stroke { Stroke }
import ./weather { Weather }

// All that one frame shows. `seconds` moves the wind and the weather.
pub data Scene {
  board: Board,
  playhead: Int,
  chosen: Cell?,
  aim: Edge?,
  line: Stroke?,
  seconds: F64,
}

// How many of the board's passes the combine has finished by now.
fn Scene.finished(self) -> Int {
  var count = 0
  while count < @board.passes.size and timeline.driven(@playhead, count) == timeline.whole {
    count += 1
  }

  count
}

fn Scene.drive(self) -> Drive? {
  turn = @finished()
  Drive {
    pass: try @board.passes.get(turn),
    share: F64(timeline.driven(@playhead, turn)) / F64(timeline.whole),
  }
}

fn Scene.front(self) -> F64 {
  F64(timeline.rain_line(@board, @playhead)) / F64(timeline.whole) * tile
}

// The cells whose middles are still in wheat.
fn Scene.unmown(self) -> List<Cell> {
  drive = @drive() else return @board.standing().cells()
  ahead = drive.pass.strip().cells().filter(cell => drive.uncut().has(layout.middle_of(cell)))
  drive.pass.rest().cells() + ahead
}

pub fn paint(pen: Pen, view: Layout, scene: Scene) {
  field = scene.board.clues.field
  pen.save()
  pen.translate(view.origin.x, view.origin.y)
  pen.scale(view.scale, view.scale)
  pen.line_cap = :round
  pen.line_join = :round

  land.paint(pen, view, field)
  crop.paint_stubble(pen, field)
  paint_crop(pen, scene)
  weather.paint(pen, Weather {
    visible: view.visible(),
    front: scene.front(),
    seconds: scene.seconds,
  })

  marks.paint_bearings(pen, field, view)
  marks.paint_deadlines(pen, scene.board.clues, view)
  if scene.aim is some(edge) and not scene.board.is_cleared() {
    marks.paint_aim(pen, scene.board.standing().pass_along(edge).strip())
  }

  if scene.line is some(line) and not line.is_tap() { marks.paint_line(pen, line) }
  marks.paint_yields(pen, scene.board, scene.unmown())
  for turn in 0..scene.finished() { marks.paint_strip(pen, scene.board, turn) }
  if scene.chosen is some(cell) { marks.paint_choice(pen, cell) }
  if scene.drive() is some(drive) { combine.paint(pen, drive) }
  pen.restore()
}

fn paint_crop(pen: Pen, scene: Scene) {
  drive = scene.drive() else return crop.paint_wheat(pen, scene.board.standing(), scene.seconds)
  crop.paint_wheat(pen, drive.pass.rest(), scene.seconds)
  brush.within(pen, drive.uncut(), () => crop.paint_wheat(pen, drive.pass.strip(), scene.seconds))
}
