// What a mouse or a finger on the picture means. Each press begins a line:
// - One that runs along an edge of the wheat cuts that strip when it's let go.
// - A tap, or any other line, points out a cell, which chooses it if it's a smudge.
// - A finger that swipes up or down from the far scenery loses its line, and scrolls a tall page.
// - A second finger cancels the line, since it's the start of a pinch or a slip of the hand.
import browser
import ./play
import ./rules/plot { Edge, Plot }
import ./scene/layout { Layout }
import ./scene/stroke { Stroke }

// A browser still calls it a tap if a finger has moved by less than this.
const finger_slip_pixels = 16.0

// `crop` is what stood when the line began. If that changes, the line no longer means anything.
data Drag { pointer: Int, line: Stroke, crop: Plot }

var drag: Drag? = none
var hovered: Edge? = none

pub live line: Stroke? = if @drag is some(held) and held.crop == play.board.standing() {
  held.line
} else {
  none
}

// The edge that the player is about to cut.
pub live aim: Edge? = if @line is some(drawn) {
  drawn.edge(play.board.standing())
} else {
  @hovered
}

pub fn hover(edge: Edge?) { @hovered = edge }

pub fn press(event: PointerEvent, fit: Layout) {
  if event.button != 0 { return }

  // A second finger mustn't begin a tap of its own. `draw_or_scroll` can't stop that, since it
  // hears nothing until a finger moves.
  if @drag is some(held) and held.pointer != event.id { return cancel() }

  at = fit.to_scene(event.x, event.y)
  slip = if event.touch { finger_slip_pixels / fit.scale } else { 0.0 }
  @drag = Drag {
    pointer: event.id,
    line: Stroke { from: at, to: at, slip },
    crop: play.board.standing(),
  }
}

pub fn move(event: PointerEvent, fit: Layout) {
  @hovered = none
  if edit @drag is some(held) and held.pointer == event.id {
    held.line.to = fit.to_scene(event.x, event.y)
  }
}

pub fn release() {
  (finished, edge) = (@line, @aim)
  cancel()
  drawn = finished else return
  match edge {
    some(chosen) => play.cut(chosen)
    none => play.point_out(drawn.cell())
  }
}

pub fn cancel() { @drag = none }

pub fn take_touches(canvas: HTMLCanvasElement) {
  // A browser gives a wide finger's tap to a button nearby, unless what's under it takes clicks.
  canvas.on_click(_ => {})
  canvas.on_touchmove(event => draw_or_scroll(event))
}

// A finger either draws a line and holds the page still, or loses its line and moves the page.
fn draw_or_scroll(event: TouchEvent) {
  drawn = @line else return
  is_page_tall = document.document_element.scroll_height > document.document_element.client_height
  is_scrolling = is_page_tall and drawn.is_swipe(play.board.clues.field)

  // A second finger may be off the canvas, where `press` doesn't hear of it.
  is_pinching = event.touches.size > 1

  // The browser doesn't let a finger hold a page that's still gliding from the last swipe.
  is_gliding = not event.cancelable
  if is_scrolling or is_pinching or is_gliding { cancel() } else { event.prevent_default() }
}
