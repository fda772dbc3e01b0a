// The canvas's pen, with the few shapes that every drawing here is made of.
import browser
import math { tau }

pub type Pen = CanvasRenderingContext2D

// These are in CSS pixels, whatever the screen's density.
pub data Point { x: F64, y: F64 }
pub data Extent { width: F64, height: F64 }

pub fn Point.toward(self, other: Point, share: F64) -> Point {
  Point { x: @x + (other.x - @x) * share, y: @y + (other.y - @y) * share }
}

pub fn trace_circle(pen: Pen, center: Point, radius: F64) {
  pen.begin_path()
  pen.arc(center.x, center.y, radius, 0, tau)
}

pub fn fill_circle(pen: Pen, center: Point, radius: F64, color: Str) {
  trace_circle(pen, center, radius)
  pen.fill_style = color
  pen.fill()
}

pub fn stroke_path(pen: Pen, color: Str, width: F64) {
  pen.stroke_style = color
  pen.line_width = width
  pen.stroke()
}

pub fn stroke_line(pen: Pen, from: Point, to: Point, color: Str, width: F64) {
  pen.begin_path()
  pen.move_to(from.x, from.y)
  pen.line_to(to.x, to.y)
  stroke_path(pen, color, width)
}

// A gradient whose colors are evenly spaced.
pub fn gradient(pen: Pen, from: Point, to: Point, colors: [Str]) -> CanvasGradient {
  blend = pen.create_linear_gradient(from.x, from.y, to.x, to.y)
  for i, color in colors { blend.add_color_stop(F64(i) / F64(colors.size - 1), color) }

  blend
}

// A number from 0 to 1 that looks random, but is the same each time the picture is painted.
pub fn scatter(index: Int) -> F64 { ((F64(index) * 12.9898).sin() * 43758.5453).floor_mod(1.0) }

// Writes a small label, centered on `at.y`.
pub fn write(
  pen: Pen,
  text: Str,
  at: Point,
  color: Str,
  align: CanvasTextAlign = :left,
  size: F64 = 11.5,
) {
  pen.font = "600 {size}px -apple-system, 'Segoe UI', Roboto, Arial, sans-serif"
  pen.text_align = align
  pen.text_baseline = :middle
  pen.fill_style = color
  pen.fill_text(text, at.x, at.y)
}
