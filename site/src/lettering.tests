// Reads digits and letters off the canvas, by matching its pixels with some rough drawings.
// They're of Liberation Sans, so a machine on which the page gets another font may need its own.
import test_tabs { BrowserTab, css }
import ./scene/layout { Point }

// A drawing has this many dots each way, which are this share of the font's size apart.
const dots_across = 9
const dot_spacing = 0.08

// A blank or a blot scores less than the first of these, and a wrong drawing less than the second.
const least_likeness = 0.6
const sure_likeness = 0.85

const largest_small_print = 16.0

const digits = """
  ...###... ....##... ...###... ...###... .....##.. ..#####.. ...###... ..#####.. ...###... ...###...
  ..##.##.. ..####... ..##.##.. ..##.##.. ....###.. ..#####.. ..##.##.. ..#####.. ..##.##.. ..##.##..
  .##...##. ..#.##... ..#...#.. ......#.. ...####.. ..#...... ..#...... .....##.. ..#...#.. .##...#..
  .##...##. ....##... .....##.. .....##.. ...#.##.. ..#.##... ..#.##... ....##... ..##.##.. .##...#..
  .##...##. ....##... ....##... ....##... ..#..##.. ..#####.. .######.. ....##... ...####.. ..##.###.
  .##...##. ....##... ...##.... .....##.. .##..##.. ......##. .##...#.. ....#.... ..#...#.. ...##.#..
  .##...##. ....##... ..##..... .##...##. .#######. ......##. ..#...#.. ...##.... .##...##. ......#..
  ..##.##.. ....##... ..#####.. ..##.##.. .....##.. ..##.##.. ..##.##.. ...##.... ..##.##.. ..##.##..
  ...###... ..######. .######.. ...###... .....##.. ...###... ...###... ...##.... ...###... ...###...
  """

const letters = """
  ...##.... .######.. ...###... .#####... .#######. ..######. ...###... ...###...
  ...###... .##...##. .###..##. .##..###. .##...... ..##..... .###.###. ..#####..
  ...#.#... .##...##. .##...... .##...##. .##...... ..##..... ##....... .##...##.
  ..##.##.. .######.. .##...... .##...##. .######.. ..##..... ##....... ......#..
  ..##.##.. .######.. .#....... .##...##. .######.. ..######. ##...###. ....##...
  .######.. .##...##. .##...... .##...##. .##...... ..##..... ##.....#. ....#....
  .#######. .##...##. .##...##. .##...##. .##...... ..##..... .##....#. .........
  .##...##. .#######. ..######. .######.. .#######. ..##..... .#######. ...##....
  ##.....## .######.. ...###... .#####... .#######. ..##..... ...###... ...##....
  """

data Glyph { name: Text, dots: List<F64> }

fn glyphs_in(sheet: Str, names: Str) -> List<Glyph> {
  List.filled_by(names.size, index => {
    drawn = sheet.lines().map(line => line.split(' ').list()[index]).join("")
    dots = drawn.bytes.map(dot => if dot == '#' { 1.0 } else { 0.0 })
    Glyph { name: names[index..index + 1], dots }
  })
}

const glyphs = glyphs_in(digits, "0123456789") + glyphs_in(letters, "ABCDEFG?")

// The correlation, without its sign, since some ink is dark and some is light.
fn likeness(one: [F64], other: [F64]) -> F64 {
  covariance(one, other).abs() / (covariance(one, one) * covariance(other, other) + 0.001).sqrt()
}

fn covariance(one: [F64], other: [F64]) -> F64 {
  products = List.filled_by(one.size, i => one[i] * other[i])
  products.sum() - one.sum() * other.sum() / F64(one.size)
}

// The brightness of a column of dots, from the top of a line of text to its foot.
fn dots_down(tab: BrowserTab, x: F64, middle_y: F64, size: F64) -> List<F64> {
  List.filled_by(dots_across, dot => {
    color = tab.color_at(css("canvas"), x, middle_y + F64(dot - 4) * dot_spacing * size)
    F64(color.r + color.g + color.b) / 765.0
  })
}

// The drawing that's most like what's round this pixel, and how like it is.
fn best_match(tab: BrowserTab, middle: Point, size: F64) -> (Text, F64) {
  columns = List.filled_by(
    dots_across,
    dot => dots_down(tab, middle.x + F64(dot - 4) * dot_spacing * size, middle.y, size),
  )
  seen = List.filled_by(dots_across * dots_across, i => columns[i % dots_across][i / dots_across])
  scores = glyphs.map(glyph => (glyph.name, likeness(glyph.dots, seen)))
  scores.max_by(score => score.1) else panic("there are glyphs")
}

// The character of this size in pixels that's written round this pixel, or else "-".
pub fn read_glyph(tab: BrowserTab, middle: Point, size: F64) -> Text {
  // Half a pixel matters to small print, so a poor match is tried again on each side.
  var best = best_match(tab, middle, size)
  for (across, down) in [(0.5, 0.0), (-0.5, 0.0), (0.0, 0.5), (0.0, -0.5)] {
    if size > largest_small_print or best.1 >= sure_likeness { break }
    nudged = best_match(tab, Point { x: middle.x + across, y: middle.y + down }, size)
    if nudged.1 > best.1 { best = nudged }
  }

  if best.1 >= least_likeness { best.0 } else { "-" }
}

// The last character of some light text on a dark ground, which ends a little before this pixel.
pub fn read_last_glyph(tab: BrowserTab, end: Point, size: F64) -> Text {
  for step in 0..30 {
    x = end.x - F64(step) * 0.5
    if dots_down(tab, x, end.y, size).any(brightness => brightness > 0.62) {
      return read_glyph(tab, Point { ..end, x: x - 0.23 * size }, size)
    }
  }

  "-"
}
