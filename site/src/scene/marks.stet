// What's written over the picture. It's painted last, so that no weather hides a clue.
import browser
import math { tau }
import ../rules/board { Board }
import ../rules/clues { Clues }
import ../rules/grid { Yield }
import ../rules/plot { Cell, Plot }
import ../words
import ./brush { Pen, noise }
import ./layout { Area, Layout, Point, tile }
import ./stroke { Stroke }

const ink = "#3d2708"
const pencil = "#8fe3ff"
const chalk = "#fdf6e0"

// The letters of the columns, and the numbers of the rows.
pub fn paint_bearings(pen: Pen, field: Plot, view: Layout) {
  pixel = 1.0 / view.scale
  gap = 6.0 + 8.0 * pixel
  for column in 0..field.width() {
    at = Point { x: (F64(column) + 0.5) * tile, y: -gap - 2.0 * pixel }
    brush.write(pen, chalk, words.column_name(column), at, 13.0 * pixel)
  }

  for row in 0..field.height() {
    at = Point { x: -gap, y: (F64(row) + 0.5) * tile }
    brush.write(pen, chalk, "{row + 1}", at, 13.0 * pixel)
  }
}

// Under each column that the rain reaches during the harvest, the last pass that finds it dry.
pub fn paint_deadlines(pen: Pen, clues: Clues, view: Layout) {
  for column in 0..clues.storm.front(clues.loads.size - 1) {
    deadline = clues.storm.deadline(column)
    (text, width) = if view.scale > 0.8 {
      ("rain after {deadline}", 78.0)
    } else {
      ("by {deadline}", 36.0)
    }

    // A tag is measured in pixels, and shrinks if it would be wider than its column.
    zoom = min(1.0 / view.scale, tile / (width + 1.0))
    pen.save()
    pen.translate((F64(column) + 0.5) * tile, Area.of(clues.field).bottom + 15.0 / view.scale)
    pen.scale(zoom, zoom)
    brush.block(pen, "#27477a", -width / 2.0, -9.0, width, 18.0, radius: 9.0)
    brush.write(pen, "#dcebfc", text, Point { x: 0.0, y: 0.0 }, 11.5)
    pen.restore()
  }
}

pub fn paint_aim(pen: Pen, strip: Plot) {
  area = Area.of(strip).grown(-4.0)
  brush.fill(pen, "rgb(255 255 255 / 0.45)", area, radius: 16.0)
  brush.outline(pen, "#b5361f", area, 5.0, 16.0)
}

pub fn paint_line(pen: Pen, line: Stroke) {
  brush.lines(pen, "rgb(181 54 31 / 0.35)", 22.0, () => {
    pen.move_to(line.from.x, line.from.y)
    pen.line_to(line.to.x, line.to.y)
  })
}

// Rings a strip that has been cut, and tags it with its ticket's number.
pub fn paint_strip(pen: Pen, board: Board, turn: Int) {
  area = Area.of(board.passes[turn].strip()).grown(-6.0)
  color = if board.tally(turn) is :disagrees(_) { "#ff8f7a" } else { chalk }
  brush.outline(pen, color, area, 2.5, 16.0)
  tag = Point { x: area.left + 13.0, y: area.top + 13.0 }
  brush.disc(pen, color, tag.x, tag.y, 16.0)
  brush.write(pen, ink, "{turn + 1}", tag, 21.0)
}

pub fn paint_yields(pen: Pen, board: Board, unmown: [Cell]) {
  for cell in board.clues.field.cells() {
    (color, size) = if unmown.has(cell) { (ink, 48.0) } else { (chalk, 38.0) }
    match board.clues.printed.at(cell) {
      some(amount) => brush.write(pen, color, "{amount}", layout.middle_of(cell), size)
      none => paint_smudge(pen, cell, board.yields.at(cell))
    }
  }
}

pub fn paint_choice(pen: Pen, cell: Cell) {
  at = layout.middle_of(cell)
  brush.lines(pen, pencil, 5.0, () => brush.add_circle(pen, at.x, at.y, 36.0))
}

fn paint_smudge(pen: Pen, cell: Cell, written: Yield?) {
  at = layout.middle_of(cell)
  salt = cell.row * 9 + cell.column
  pen.fill_style = "#33261f"
  pen.begin_path()
  brush.add_circle(pen, at.x, at.y, 27.0)
  for blot in 0..9 {
    angle = (F64(blot) + noise(blot, salt)) * tau / 9.0
    size = noise(salt, blot)
    brush.add_circle(pen, at.x + angle.cos() * 21.0, at.y + angle.sin() * 19.0, 8.0 + size * 7.0)
    brush.add_circle(pen, at.x + angle.sin() * 39.0, at.y + angle.cos() * 37.0, size * 3.0)
  }

  pen.fill()
  match written {
    some(amount) => brush.write(pen, pencil, "{amount}", at, 44.0)
    none => brush.write(pen, "#c9b79c", "?", at, 42.0)
  }
}
