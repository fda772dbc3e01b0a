// The model, in profile, with her hair swept back to where the three braids begin.
import browser
import ./colors { brass, chestnut }
import ./pen { Extent, Pen, Point, fill_circle, gradient, scatter, stroke_path, trace_circle }

// She's drawn in a box of this size, which is then scaled to fit.
const box = Extent { width: 270.0, height: 330.0 }

const face =
  "M78 72C66 84 60 98 59 112C58 120 62 124 60 131C57 140 49 149 46 156C44 161 50 165 57 166"
    + "C58 169 53 173 52 177C52 180 56 182 59 183C55 185 53 188 55 191C57 194 62 195 62 199"
    + "C62 204 59 210 63 216C68 223 84 220 100 217C108 226 110 245 106 262C102 280 66 296 56 340"
    + "L230 340C222 300 178 282 166 250C160 230 162 205 172 185L170 80Z"

const jaw_shadow =
  "M100 217C116 213 130 200 137 180C138 208 126 232 109 242C108 232 105 223 100 217Z"

const lips = "M55 171C53 174 52 175 52 177C52 180 56 182 59 183C55 185 53 188 55 191C59 195 68 190 73 184C67 180 61 173 55 171Z"

const features =
  "M66 119C74 112 86 112 96 119M70 135C76 142 86 142 93 136M72 138l-4 4M77 141l-3 5M83 141l-1 5"
    + "M58 161C61 158 66 160 66 163M59 183C64 184 70 185 75 182"

const ear = "M124 146C126 132 144 130 145 146C146 158 139 164 136 172C132 178 125 174 125 166Z"
const ear_fold = "M130 148C132 139 140 139 140 148C140 154 135 158 132 160"

const blouse = "M88 284C112 306 160 298 182 276C206 294 226 310 232 340L240 600L40 600L54 340C58 314 72 296 88 284Z"

// A line that the hair follows over the skull, as the four points of a Bézier curve.
type Parting = [(F64, F64); 4]

// Each braid takes the hair between two of these.
const partings: [Parting; 4] = [
  [(70.0, 84.0), (86.0, 44.0), (132.0, 40.0), (168.0, 46.0)],
  [(92.0, 98.0), (115.0, 78.0), (155.0, 76.0), (190.0, 82.0)],
  [(114.0, 140.0), (135.0, 116.0), (172.0, 122.0), (196.0, 142.0)],
  [(146.0, 178.0), (154.0, 194.0), (168.0, 198.0), (180.0, 210.0)],
]

// `roots` are where the braids begin, and `half_widths` are how thick they are there.
pub fn draw_portrait(pen: Pen, room: Extent, roots: [Point], half_widths: [F64]) {
  scale = min(room.width / box.width, room.height / box.height)
  origin = Point { x: -12.0 * scale, y: room.height * 0.39 - 140.0 * scale }
  pen.save()
  pen.translate(origin.x, origin.y)
  pen.scale(scale, scale)
  pen.line_cap = :round
  fill_circle(pen, Point { x: 132.0, y: 142.0 }, 112.0, "#e9a85b22")
  draw_face(pen)
  for index, root in reverse roots {
    in_box = Point { x: (root.x - origin.x) / scale, y: (root.y - origin.y) / scale }
    draw_section(pen, index, in_box, half_widths[index] / scale)
  }

  draw_ear(pen)
  pen.restore()
}

fn draw_face(pen: Pen) {
  skin = ["#c98a5e", "#ad6c44", "#7f4a2d"]
  pen.fill_style = gradient(pen, Point { x: 50.0, y: 140.0 }, Point { x: 190.0, y: 220.0 }, skin)
  pen.fill(Path2D(face))
  for (shape, color) in [(jaw_shadow, "#4a231240"), (lips, "#8f3a34"), (blouse, "#2f6f6a")] {
    pen.fill_style = color
    pen.fill(Path2D(shape))
  }

  blush = pen.create_radial_gradient(94, 166, 0, 94, 166, 24)
  blush.add_color_stop(0, "#d4604a55")
  blush.add_color_stop(1, "#d4604a00")
  pen.fill_style = blush
  pen.fill_rect(70, 142, 48, 48)
  pen.stroke_style = "#3a1a0e"
  pen.line_width = 1.7
  pen.stroke(Path2D(features))
}

fn draw_ear(pen: Pen) {
  pen.fill_style = "#ad6c44"
  pen.fill(Path2D(ear))
  pen.stroke_style = "#74401f"
  pen.line_width = 1.6
  pen.stroke(Path2D(ear_fold))
  trace_circle(pen, Point { x: 131.0, y: 188.0 }, 16.0)
  stroke_path(pen, brass.body, 2.6)
}

// The hair is laid down as thick strokes that cover the scalp, and then as fine ones that shine.
fn draw_section(pen: Pen, index: Int, root: Point, half_width: F64) {
  (dark, body, shine) = (chestnut.shadow, chestnut.body, chestnut.shine)
  (from, to) = (Point { x: 70.0, y: 130.0 }, Point { x: root.x, y: 90.0 })
  pen.stroke_style = gradient(pen, from, to, [dark, body, dark, body, body])
  pen.line_width = 3.0
  for strand in 0..=36 {
    trace_strand(pen, index, F64(strand) / 36.0, root, half_width)
    pen.stroke()
  }

  gleam = gradient(pen, from, to, [body, shine, body, shine, body])
  for strand in 0..=30 {
    trace_strand(pen, index, F64(strand) / 30.0, root, half_width)
    pen.global_alpha = 0.2 + scatter(strand + index * 31) * 0.6
    if strand % 3 == 0 { pen.stroke_style = dark } else { pen.stroke_style = gleam }
    pen.line_width = 0.9
    pen.stroke()
  }

  pen.global_alpha = 1.0
}

// `share` runs from 0 at the section's upper parting to 1 at its lower one.
fn trace_strand(pen: Pen, index: Int, share: F64, root: Point, half_width: F64) {
  [start, pull, push, back] = List.filled_by(4, i => {
    (upper, lower) = (partings[index][i], partings[index + 1][i])
    Point { x: upper.0, y: upper.1 }.toward(Point { x: lower.0, y: lower.1 }, share)
  }) else panic("a parting has four points")

  onward = push.toward(back, 2.0)
  end_y = root.y + (share * 2.0 - 1.0) * half_width
  pen.begin_path()
  pen.move_to(start.x, start.y)
  pen.bezier_curve_to(pull.x, pull.y, push.x, push.y, back.x, back.y)
  pen.bezier_curve_to(onward.x, onward.y, (back.x + root.x) / 2.0, end_y, root.x, end_y)
}
