// The ribbons below each braid, which show the player's marks and later how both sides did.
import browser
import ../rules/braid { Braider }
import ../rules/marking { Marking, Stretch }
import ./colors { brass, cloth, color_of, faint, ink }
import ./layout { Track }
import ./pen { Pen, Point, fill_circle, stroke_line, stroke_path, write }

const ribbon_height = 15.0
const cell_height = 12.0

// `chosen` is the stretch under the lens, if that's on this braid.
pub fn draw_marking(pen: Pen, track: Track, y: F64, marking: Marking, chosen: Int?) {
  for index, stretch in marking.stretches {
    (left, right) = (track.edges[stretch.start], track.edges[marking.end_of(index)])
    draw_band(pen, left, right, y, stretch)
    if chosen == index { stroke_path(pen, ink, 1.5) }
  }

  draw_sure_rules(pen, track, y + 10.5, marking)

  for stretch in marking.stretches[1..] {
    draw_pinhead(pen, Point { x: track.edges[stretch.start], y })
  }
}

// A rule along each sure stretch shows even where pins hide the band, or no word would fit.
pub fn draw_sure_rules(pen: Pen, track: Track, y: F64, marking: Marking) {
  for index, stretch in marking.stretches {
    if not stretch.is_sure { continue }
    (left, right) = (track.edges[stretch.start], track.edges[marking.end_of(index)])
    stroke_line(pen, Point { x: left + 0.5, y }, Point { x: right - 0.5, y }, ink, 2.5)
  }
}

// This leaves the band's outline as the pen's path.
fn draw_band(pen: Pen, left: F64, right: F64, y: F64, stretch: Stretch) {
  braider = stretch.braider
  pen.begin_path()
  pen.round_rect(left + 1.0, y - ribbon_height / 2.0, right - left - 2.0, ribbon_height, [4.0])
  pen.fill_style = if braider is some(named) { color_of(named) } else { "#332e57" }
  pen.fill()

  center = Point { x: (left + right) / 2.0, y: y + 0.5 }
  color = if braider is none { faint } else { cloth }
  write(pen, band_label(stretch, right - left), center, color, align: :center)
}

fn band_label(stretch: Stretch, room: F64) -> Text {
  (long, short) = (stretch.braider?.label else "Whose?", stretch.braider?.initial() else "?")
  if stretch.is_sure and room > 96.0 { return "{long} · sure" }
  if stretch.is_sure and room > 64.0 { return "{short} · sure" }
  if room > 64.0 { long } else if room > 12.0 { short } else { "" }
}

fn draw_pinhead(pen: Pen, head: Point) {
  fill_circle(pen, head, 9.0, cloth)
  fill_circle(pen, head, 7.0, brass.body)
  fill_circle(pen, Point { x: head.x - 1.5, y: head.y - 1.5 }, 3.5, brass.shine)
}

// Each handover is a pin, with its head on the ribbon and its needle through the braid.
pub fn draw_needles(pen: Pen, track: Track, top: F64, bottom: F64, marking: Marking) {
  for stretch in marking.stretches[1..] {
    x = track.edges[stretch.start]
    stroke_line(pen, Point { x, y: top }, Point { x, y: bottom }, ink, 1.5)
  }
}

// After the verdict, each side's ribbon has a cell for every crossing, crossed out if it's wrong.
pub fn draw_attempt(pen: Pen, track: Track, y: F64, answer: [Braider], truth: [Braider]) {
  for at, braider in answer {
    (left, right) = (track.edges[at], track.edges[at + 1])
    is_right = braider == truth[at]
    pen.fill_style = if is_right { "{color_of(braider)}" } else { "{color_of(braider)}40" }
    pen.fill_rect(left + 0.5, y - cell_height / 2.0, right - left - 1.0, cell_height)

    center = Point { x: track.middle_of(at), y: y + 0.5 }
    if not is_right {
      write(pen, "×", center, ink, align: :center)
    } else if track.step > 10.0
        and (at == 0 or answer[at - 1] != braider or truth[at - 1] != braider) {
      write(pen, braider.initial(), center, cloth, align: :center)
    }
  }
}
