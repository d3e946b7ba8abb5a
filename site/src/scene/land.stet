// The country round the field: a meadow, some trees, and the barn that the loads go to.
import browser
import math { tau }
import ../rules/plot { Plot }
import ./brush { Pen, noise }
import ./layout { Area, Layout, Point }

// The country is drawn at one size, however large the field's cells are.
const scale = 0.72

pub fn paint(pen: Pen, view: Layout, plot: Plot) {
  ratio = view.scale / scale
  visible = Layout { ..view, scale }.visible()
  area = Area.of(plot)
  field = Area { ..area, right: area.right * ratio, bottom: area.bottom * ratio }
  barn = Point { x: field.right + 225.0, y: 50.0 }

  pen.save()
  pen.scale(1.0 / ratio, 1.0 / ratio)
  paint_meadow(pen, visible)
  paint_tracks(pen, visible, field, barn)
  paint_barn(pen, barn)
  paint_woods(pen, visible, field, barn)
  pen.restore()
}

fn paint_meadow(pen: Pen, visible: Area) {
  light = pen.create_linear_gradient(visible.left, 0, visible.right, 0)
  light.add_color_stop(0, "#4f7049")
  light.add_color_stop(0.5, "#7c9a4c")
  light.add_color_stop(1, "#a9b657")
  pen.fill_style = light
  pen.fill_rect(visible.left, visible.top, visible.width(), visible.height())

  brush.lines(pen, "rgb(45 80 35 / 0.22)", 2.5, () => {
    for tuft in 0..140 {
      at = scattered(visible, tuft, 1)
      for blade in -1..=1 {
        brush.add_line(pen, at.x + F64(blade) * 3.0, at.y, F64(blade) * 3.0, -9.0)
      }
    }
  })

  for flower in 0..50 {
    at = scattered(visible, flower, 3)
    brush.disc(pen, if flower % 3 == 0 { "#d9523c" } else { "#f3efcf" }, at.x, at.y, 2.8)
  }
}

fn scattered(area: Area, index: Int, salt: Int) -> Point {
  Point {
    x: area.left + noise(index, salt) * area.width(),
    y: area.top + noise(index, salt + 1) * area.height(),
  }
}

fn paint_tracks(pen: Pen, visible: Area, field: Area, barn: Point) {
  for (color, width) in [("#c7ad74", 44.0), ("#a3ac58", 10.0)] {
    brush.lines(pen, color, width, () => {
      pen.move_to(barn.x, barn.y)
      pen.bezier_curve_to(
        barn.x - 30.0,
        field.bottom,
        barn.x + 40.0,
        field.bottom - 60.0,
        barn.x + 20.0,
        visible.bottom + 30.0,
      )
    })
  }

  brush.block(pen, "#c7ad74", barn.x - 82.0, barn.y - 96.0, 170.0, 250.0, radius: 40.0)
}

fn paint_barn(pen: Pen, at: Point) {
  pen.save()
  pen.translate(at.x, at.y)
  brush.block(pen, "rgb(50 35 15 / 0.3)", -70.0, -62.0, 116.0, 146.0, radius: 6.0)
  brush.block(pen, "#8f3226", -56.0, -72.0, 56.0, 144.0)
  brush.block(pen, "#c04a33", 0.0, -72.0, 56.0, 144.0)
  brush.lines(pen, "rgb(60 15 10 / 0.25)", 1.5, () => {
    for seam in 1..12 {
      brush.add_line(pen, -55.0, F64(seam) * 12.0 - 72.0, 110.0, 0.0)
    }
  })

  brush.block(pen, "#f0dfc0", -2.5, -74.0, 5.0, 148.0)

  brush.disc(pen, "rgb(50 35 15 / 0.3)", 38.0, 118.0, 29.0)
  brush.disc(pen, "#aab3b3", 48.0, 112.0, 28.0)
  brush.disc(pen, "#d5dbd7", 50.0, 111.0, 20.0)
  brush.disc(pen, "#8c9698", 50.0, 111.0, 5.0)
  pen.restore()
}

fn paint_woods(pen: Pen, visible: Area, field: Area, barn: Point) {
  clearing = field.grown(150.0)
  for tree in 0..46 {
    at = scattered(visible.grown(30.0), tree, 5)
    is_in_clearing = clearing.left < at.x < clearing.right and clearing.top < at.y < clearing.bottom
    is_on_track = (at.x - barn.x).abs() < 105.0 and at.y > barn.y - 130.0
    if not is_in_clearing and not is_on_track { paint_tree(pen, at, 20.0 + noise(tree, 7) * 14.0) }
  }
}

// A tree is three rings of leaves, each lighter and nearer the sun in the east.
fn paint_tree(pen: Pen, at: Point, size: F64) {
  brush.disc(pen, "rgb(25 45 20 / 0.28)", at.x - size * 0.5, at.y + size * 0.3, size * 1.25)
  for layer, color in ["#35592f", "#47733a", "#659044"] {
    spread = size * (0.72 - F64(layer) * 0.2)
    pen.fill_style = color
    pen.begin_path()
    for leaf in 0..7 {
      angle = F64(leaf) * tau / 7.0 + size + F64(layer)
      x = at.x + F64(layer) * 4.0 + angle.cos() * spread
      brush.add_circle(pen, x, at.y - F64(layer) * 2.0 + angle.sin() * spread, spread)
    }

    pen.fill()
  }
}
