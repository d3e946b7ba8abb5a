// The canvas, and the loop that paints it.
import browser
import ./edges { EdgeButtons }
import ./gesture
import ./play
import ./playback
import ./scene/layout { Layout }
import ./scene/picture { Scene }
import ./words

// More pixels than this cost a phone its frame rate, and can hardly be seen.
const greatest_pixel_ratio = 2.0

// A hidden tab gets no frames, and shouldn't skip ahead when it's shown again.
const longest_frame_ms = 250.0

var size = (800.0, 600.0)
live fit = Layout(play.board.clues.field, @size.0, @size.1)

fn animate(canvas: HTMLCanvasElement) {
  pen = canvas.get_context("2d") else return
  var last_frame = await Window.next_frame()
  loop {
    now = await Window.next_frame()
    is_calm = Window.matches_media("(prefers-reduced-motion: reduce)")
    playback.advance(play.board, min(now - last_frame, longest_frame_ms), is_calm)
    last_frame = now

    seconds = if is_calm { 0.0 } else { now / 1000.0 }
    ratio = match_screen(canvas)
    pen.set_transform(ratio, 0, 0, ratio, 0, 0)
    picture.paint(pen, @fit, Scene {
      board: play.board,
      playhead: playback.playhead,
      chosen: play.chosen,
      aim: gesture.aim,
      line: gesture.line,
      seconds,
    })
  }
}

// Gives the canvas as many pixels as it covers, and returns how many there are to a CSS pixel.
fn match_screen(canvas: HTMLCanvasElement) -> F64 {
  @size = (F64(canvas.client_width), F64(canvas.client_height))
  ratio = min(window.device_pixel_ratio, greatest_pixel_ratio)
  width = (@size.0 * ratio).to_int_clamped(1, 8192)
  height = (@size.1 * ratio).to_int_clamped(1, 8192)
  if canvas.width != width or canvas.height != height {
    canvas.width = width
    canvas.height = height
  }

  ratio
}

pub view Stage() {
  <div class="stage">
    <canvas
      role="img"
      aria-label={words.standing_crop(play.board)}
      on.mount={
        gesture.take_touches(element)
        await animate(element)
      }
      on.pointerdown={gesture.press(event, @fit)}
      on.pointermove={gesture.move(event, @fit)}
      on.pointerup={gesture.release()}
      on.pointercancel={gesture.cancel()}
    ></canvas>
    if not play.board.is_cleared() { <EdgeButtons fit={@fit}/> }
  </div>
}
