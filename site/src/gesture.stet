// The line that's being drawn, and the strip that the player is about to cut.
import ./play
import ./rules/plot { Edge, Plot }
import ./scene/layout { Point }
import ./scene/stroke { Stroke }

// `crop` is what stood when the line began. If that changes, the line no longer means anything.
data Drag { pointer: Int, line: Stroke, crop: Plot }

var drag: Drag? = none
var hovered: Edge? = none

pub live line: Stroke? = if @drag is some(held) and held.crop == play.board.standing() {
  held.line
} else {
  none
}

pub live aim: Edge? = if @line is some(drawn) {
  drawn.edge(play.board.standing())
} else {
  @hovered
}

pub fn hover(edge: Edge?) { @hovered = edge }

// A second finger cancels the line, since it's the start of a pinch or a slip of the hand.
pub fn press(pointer: Int, at: Point, slip: F64) {
  if @drag is some(held) and held.pointer != pointer { return cancel() }
  @drag = Drag { pointer, line: Stroke { from: at, to: at, slip }, crop: play.board.standing() }
}

pub fn move(pointer: Int, to: Point) {
  @hovered = none
  if edit @drag is some(held) and held.pointer == pointer { held.line.to = to }
}

pub fn release() {
  (finished, edge) = (@line, @aim)
  cancel()
  drawn = finished else return
  match edge {
    some(chosen) => play.cut(chosen)
    none => play.point_out(drawn.cell())
  }
}

pub fn cancel() { @drag = none }
