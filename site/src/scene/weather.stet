// The storm: its shadow, its rain, its clouds and its lightning, all west of the rain's line.
import browser
import ./brush { Pen, noise }
import ./layout { Area }

const seconds_between_bolts = 7.0

// `front` is how far east the rain has come, in the scene's units.
pub data Weather { visible: Area, front: F64, seconds: F64 }

pub fn paint(pen: Pen, weather: Weather) {
  paint_shadow(pen, weather)
  for layer in 0..4 { paint_cloud_bank(pen, weather, layer) }
  brush.within(pen, Area { ..weather.visible, right: weather.front }, () => {
    paint_lightning(pen, weather)
    paint_rain(pen, weather)
  })
}

fn paint_shadow(pen: Pen, weather: Weather) {
  (visible, front) = (weather.visible, weather.front)
  shade = pen.create_linear_gradient(front - 14.0, 0, front + 10.0, 0)
  shade.add_color_stop(0, "rgb(24 42 84 / 0.62)")
  shade.add_color_stop(1, "rgb(24 42 84 / 0)")
  pen.fill_style = shade
  pen.fill_rect(visible.left, visible.top, front + 10.0 - visible.left, visible.height())
}

// Each layer is a row of billows, which is darker and further back than the one before.
fn paint_cloud_bank(pen: Pen, weather: Weather, layer: Int) {
  visible = weather.visible.grown(80.0)
  spacing = 52.0 + F64(layer) * 9.0
  edge = weather.front - 68.0 - F64(layer) * (48.0 + weather.front * 0.22)
  pen.begin_path()
  if edge > visible.left {
    pen.rect(visible.left, visible.top, edge - visible.left, visible.height())
  }

  for billow in 0..=brush.steps_across(visible.height(), spacing) {
    swell = (weather.seconds * 0.5 + noise(billow, layer) * 9.0).sin()
    x = edge + (noise(billow, layer + 20) - 0.6) * 40.0 + swell * 6.0
    radius = spacing * (0.66 + noise(billow, layer + 30) * 0.36)
    brush.add_circle(pen, x, visible.top + F64(billow) * spacing, radius)
  }

  gray = 150 - layer * 26
  light = pen.create_linear_gradient(edge - 70.0, 0, edge + 70.0, 0)
  light.add_color_stop(0, "rgb(30 37 58 / {0.2 + F64(layer) * 0.2})")
  light.add_color_stop(1, "rgb({gray} {gray + 12} {gray + 40} / 0.85)")
  pen.fill_style = light
  pen.fill()
}

// The drops are spread over the whole sky, so that they don't shift when the front does.
fn paint_rain(pen: Pen, weather: Weather) {
  sky = weather.visible.grown(60.0)
  brush.lines(pen, "rgb(200 222 250 / 0.42)", 1.6, () => {
    for drop in 0..520 {
      fall = (weather.seconds * (1.3 + noise(drop, 40)) + noise(drop, 41)) % 1.0
      x = sky.left + noise(drop, 42) * sky.width() + fall * 36.0
      y = sky.top + noise(drop, 43) * sky.height() + fall * 110.0
      if x < weather.front { brush.add_line(pen, x, y, 6.0, 18.0) }
    }
  })
}

// A bolt is one soft flash that fades, and never a flicker.
fn paint_lightning(pen: Pen, weather: Weather) {
  strike = (weather.seconds / seconds_between_bolts).floor().to_int() else return
  brightness = 1.0 - (weather.seconds % seconds_between_bolts) / 0.6
  if strike == 0 or brightness <= 0.0 { return }

  visible = weather.visible
  var x = visible.left + (weather.front - visible.left) * (0.2 + 0.3 * noise(strike, 50))
  var y = visible.top + visible.height() * 0.6 * noise(strike, 51)
  glow = pen.create_radial_gradient(x, y + 100.0, 0, x, y + 100.0, 240)
  glow.add_color_stop(0, "rgb(215 222 255 / {(brightness * 0.5).to_fixed(2)})")
  glow.add_color_stop(1, "rgb(215 222 255 / 0)")
  pen.fill_style = glow
  pen.fill_rect(x - 240.0, y - 140.0, 480, 480)

  pen.stroke_style = "rgb(255 252 230 / {brightness.to_fixed(2)})"
  pen.line_width = 3
  pen.begin_path()
  for kink in 0..10 {
    pen.line_to(x, y)
    x += (noise(kink, strike) - 0.45) * 56.0
    y += 10.0 + noise(strike, kink) * 26.0
  }

  pen.stroke()
}
