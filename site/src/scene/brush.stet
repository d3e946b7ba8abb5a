// Small strokes that the rest of the scene is painted with.
import browser
import math { tau }
import ./layout { Area, Point }

pub type Pen = CanvasRenderingContext2D

// A number from 0 up to 1 that looks random, but is the same in every frame.
pub fn noise(index: Int, salt: Int) -> F64 {
  wave = (F64(index) * 127.1 + F64(salt) * 311.7).sin() * 43758.5453
  wave - wave.floor()
}

// How many steps of this length it takes to cover a distance.
pub fn steps_across(distance: F64, step: F64) -> Int {
  (distance / step).ceil().to_int_clamped(0, 1000)
}

pub fn block(pen: Pen, color: Str, x: F64, y: F64, width: F64, height: F64, radius: F64 = 0.0) {
  pen.fill_style = color
  pen.begin_path()
  pen.round_rect(x, y, width, height, radius)
  pen.fill()
}

pub fn fill(pen: Pen, color: Str, area: Area, radius: F64 = 0.0) {
  block(pen, color, area.left, area.top, area.width(), area.height(), radius: radius)
}

pub fn outline(pen: Pen, color: Str, area: Area, width: F64, radius: F64) {
  pen.stroke_style = color
  pen.line_width = width
  pen.begin_path()
  pen.round_rect(area.left, area.top, area.width(), area.height(), radius)
  pen.stroke()
}

pub fn disc(pen: Pen, color: Str, x: F64, y: F64, radius: F64) {
  pen.fill_style = color
  pen.begin_path()
  add_circle(pen, x, y, radius)
  pen.fill()
}

pub fn add_circle(pen: Pen, x: F64, y: F64, radius: F64) {
  pen.move_to(x + radius, y)
  pen.arc(x, y, radius, 0, tau)
}

pub fn add_line(pen: Pen, x: F64, y: F64, across: F64, down: F64) {
  pen.move_to(x, y)
  pen.line_to(x + across, y + down)
}

// Strokes all the lines that `add_lines` adds at once, which is much faster than one by one.
pub fn lines(pen: Pen, color: Str, width: F64, add_lines: fn()) {
  pen.stroke_style = color
  pen.line_width = width
  pen.begin_path()
  add_lines()
  pen.stroke()
}

// Keeps whatever `paint` paints inside this area.
pub fn within(pen: Pen, area: Area, paint: fn()) {
  pen.save()
  pen.begin_path()
  pen.rect(area.left, area.top, area.width(), area.height())
  pen.clip()
  paint()
  pen.restore()
}

pub fn write(pen: Pen, color: Str, text: Str, at: Point, size: F64) {
  pen.font = "700 {size.to_fixed(1)}px 'Trebuchet MS', 'Liberation Sans', sans-serif"
  pen.text_align = :center
  pen.fill_style = color
  pen.fill_text(text, at.x, at.y + size * 0.35)
}
