// The lens, as it's drawn.
import browser
import ./colors { brass, cloth }
import ./pen { Pen, Point, fill_circle, gradient, stroke_path, trace_circle }

const magnification = 1.7

// `draw_beneath` draws what the lens lies on, at its ordinary size and place.
pub fn draw_loupe(pen: Pen, center: Point, radius: F64, draw_beneath: fn()) {
  pen.save()
  pen.shadow_color = "#000a"
  pen.shadow_blur = 14
  pen.shadow_offset_y = 4
  fill_circle(pen, center, radius + 2.0, cloth)
  pen.restore()

  pen.save()
  fill_circle(pen, center, radius, "#353060")
  pen.clip()
  pen.translate(center.x, center.y)
  pen.scale(magnification, magnification)
  pen.translate(-center.x, -center.y)
  draw_beneath()
  pen.restore()

  draw_glass(pen, center, radius)
  draw_arrows(pen, center, radius)
}

fn draw_glass(pen: Pen, center: Point, radius: F64) {
  top_left = Point { x: center.x - radius, y: center.y - radius }
  bottom_right = Point { x: center.x + radius, y: center.y + radius }
  trace_circle(pen, center, radius)
  pen.fill_style = gradient(pen, top_left, bottom_right, ["#fff6", "#fff0", "#fff1"])
  pen.fill()
  pen.stroke_style =
    gradient(pen, top_left, bottom_right, [brass.shine, brass.body, brass.shadow, brass.shine])
  pen.line_width = 4
  pen.stroke()

  pen.begin_path()
  for side in [-1.0, 1.0] {
    pen.move_to(center.x, center.y + side * radius)
    pen.line_to(center.x, center.y + side * radius * 0.72)
  }

  stroke_path(pen, brass.shine, 1.5)
}

// These hint that the lens slides.
fn draw_arrows(pen: Pen, center: Point, radius: F64) {
  pen.begin_path()
  for side in [-1.0, 1.0] {
    pen.move_to(center.x + side * (radius + 1.0), center.y - 8.0)
    pen.line_to(center.x + side * (radius + 10.0), center.y)
    pen.line_to(center.x + side * (radius + 1.0), center.y + 8.0)
  }

  pen.fill_style = brass.shine
  pen.fill()
}
