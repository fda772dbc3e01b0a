// The chart of the braid under the lens. It has a row for each measure, and each crossing's dots
// lie directly below that crossing on the stage.
import browser
import ../rules/braid { Braid, Braider, Crossing, Measure, average }
import ../rules/estimate { Line }
import ../rules/game { Review }
import ../rules/guide { Guide }
import ../rules/lens { Lens }
import ../rules/marking { Marking }
import ./colors { color_of, dye_of, faint, ink, line }
import ./layout { Track, tip_x, tracks }
import ./pen { Extent, Pen, Point, fill_circle, stroke_line, write }

// `guides` are drawn. The scales hold all of `in_scale`, so that a switch of guides moves no dot.
pub data Chart {
  braids: List<Braid>,
  lens: Lens,
  guides: List<Guide>,
  in_scale: List<Guide>,
  marking: Marking,
  review: Review?,
}

fn Chart.crossings(self) -> [Crossing] { @braids[@lens.braid].crossings }

const row_margin = 9.0

// The least distance between two marks of a scale, which keeps their labels apart.
const tick_room = 11.0

// Below this width there's no room for words between the lens's figures and the scale.
fn has_titles_inside(width: F64) -> Bool { width < 800.0 }

// The band of the canvas that one measure is drawn in, and the points at its two edges.
data Row { measure: Measure, top: F64, height: F64, headroom: F64, lowest: F64, highest: F64 }

fn Row.y_of(self, points: F64) -> F64 {
  @top + @headroom + (@height - @headroom - row_margin) * (@highest - points) / (@highest - @lowest)
}

// The round numbers of points that the row's scale marks, as closely as there's room for.
fn Row.ticks(self) -> List<Int> {
  var step = 10
  while @y_of(0.0) - @y_of(F64(step)) < tick_room and F64(step) < @highest - @lowest { step += 10 }

  first = (@lowest / F64(step)).ceil().to_int_clamped()
  last = (@highest / F64(step)).floor().to_int_clamped()
  List.filled_by(last - first + 1, i => (first + i) * step)
}

// A row's scale is set by the whole braid, so that the dots stay put as more are measured. It
// widens only for a whisker that reaches past them all.
fn Chart.row(self, measure: Measure, width: F64, height: F64) -> Row {
  shown = @crossings().map(crossing => F64(crossing.points(measure)))
    + @in_scale
      .map(guide => guide.line(measure))
      .flat_map(it => [it.points - it.doubt, it.points + it.doubt])
  (some(lowest), some(highest)) = (shown.min(), shown.max()) else panic("the braid is empty")
  Row {
    measure,
    top: height * F64(Int(measure)),
    height,
    headroom: if has_titles_inside(width) { 22.0 } else { row_margin },
    lowest: lowest - 1.0,
    highest: highest + 1.0,
  }
}

pub fn paint_chart(pen: Pen, extent: Extent, chart: Chart) {
  track = tracks(chart.braids, extent.width)[chart.lens.braid]
  draw_stretches(pen, extent, chart.marking, track)
  (left, right) = (track.edges[chart.lens.crossing], track.edges[chart.lens.crossing + 1])
  pen.fill_style = "#e2b85c30"
  pen.fill_rect(left, 0, right - left, extent.height)

  // After the verdict there's one more row, for the rival's odds.
  row_height = extent.height / F64(Measure.all.size + if chart.review is none { 0 } else { 1 })
  if chart.review is some(review) {
    draw_odds(pen, review, track, extent.height - 6.0, row_height - 12.0)
  }

  for measure in Measure.all {
    row = chart.row(measure, extent.width, row_height)
    draw_frame(pen, extent, track, row)
    draw_scale(pen, track, row)
    draw_averages(pen, chart, track, row)
    for guide in chart.guides { draw_guide(pen, extent, track, row, guide) }
    draw_dots(pen, chart, track, row)
  }
}

fn draw_stretches(pen: Pen, extent: Extent, marking: Marking, track: Track) {
  for index, stretch in marking.stretches {
    (left, right) = (track.edges[stretch.start], track.edges[marking.end_of(index)])
    if stretch.braider is some(braider) {
      pen.fill_style = "{color_of(braider)}1f"
      pen.fill_rect(left, 0, right - left, extent.height)
    }

    if index > 0 {
      stroke_line(pen, Point { x: left, y: 0.0 }, Point { x: left, y: extent.height }, faint, 1.0)
    }
  }
}

// Each stretch has a bar at the average of its measured crossings, from the first to the last.
fn draw_averages(pen: Pen, chart: Chart, track: Track, row: Row) {
  for index, stretch in chart.marking.stretches {
    end = chart.marking.end_of(index)
    measured = chart.lens.measured_between(chart.crossings(), stretch.start, end)
    y = row.y_of(average(measured, row.measure) else continue)
    flags = chart.lens.measured[chart.lens.braid][stretch.start..end]
    (some(first), some(last)) = (flags.find(true), flags.find_last_where(it => it)) else continue
    from = Point { x: track.edges[stretch.start + first], y }
    to = Point { x: track.edges[stretch.start + last + 1], y }
    stroke_line(pen, from, to, "#ffffff66", 6.0)
  }
}

fn draw_frame(pen: Pen, extent: Extent, track: Track, row: Row) {
  bottom = row.top + row.height
  stroke_line(pen, Point { x: 0.0, y: bottom }, Point { x: extent.width, y: bottom }, line, 1.0)
  if has_titles_inside(extent.width) {
    title = "{row.measure.label}  ↑ {row.measure.high}"
    write(pen, title, Point { x: track.start(), y: row.top + 10.0 }, faint)
  } else {
    x = track.start() - 50.0
    write(pen, "{row.measure.high} ↑", Point { x, y: row.top + 14.0 }, faint, align: :right)
    write(pen, "{row.measure.low} ↓", Point { x, y: bottom - 13.0 }, faint, align: :right)
  }
}

fn draw_scale(pen: Pen, track: Track, row: Row) {
  x = track.start()
  for points in row.ticks() {
    y = row.y_of(F64(points))
    stroke_line(pen, Point { x: x - 5.0, y }, Point { x: x - 1.0, y }, faint, 1.0)
    write(
      pen,
      row.measure.show_whole(points),
      Point { x: x - 7.0, y },
      faint,
      align: :right,
      size: 10.0,
    )
  }
}

// The line is dashed if none of its evidence was made in the same way as the braid.
fn draw_guide(pen: Pen, extent: Extent, track: Track, row: Row, guide: Guide) {
  (y, color) = (row.y_of(guide.line(row.measure).points), color_of(guide.braider))
  if not guide.is_exact { pen.set_line_dash([6.0, 6.0]) }
  pen.line_dash_offset = 4 * Int(guide.braider)
  stroke_line(pen, Point { x: track.start(), y }, Point { x: tip_x(extent.width), y }, color, 2.0)
  pen.set_line_dash([])

  x = whisker_x(extent.width, guide.braider)
  draw_whisker(pen, x, row, guide.line(row.measure), color)
  write(pen, guide.braider.initial(), Point { x: x + 4.0, y }, color, size: 10.0)
}

// Whiskers stand past the tip, clear of the dots. Each has a column, since two lines may nearly
// meet.
pub fn whisker_x(width: F64, braider: Braider) -> F64 {
  column = (width - tip_x(width) - 1.0) / F64(Braider.all.size)
  (tip_x(width) + column * (F64(Int(braider)) + 0.2)).round()
}

fn draw_whisker(pen: Pen, x: F64, row: Row, shown: Line, color: Str) {
  (top, bottom) = (row.y_of(shown.points + shown.doubt), row.y_of(shown.points - shown.doubt))
  stroke_line(pen, Point { x, y: top }, Point { x, y: bottom }, color, 2.0)
  for y in [top, bottom] {
    stroke_line(pen, Point { x: x - 2.5, y }, Point { x: x + 2.5, y }, color, 1.0)
  }
}

fn draw_dots(pen: Pen, chart: Chart, track: Track, row: Row) {
  (crossings, measured) = (chart.crossings(), chart.lens.measured[chart.lens.braid])
  dots = List.filled_by(crossings.size, at => {
    Point { x: track.middle_of(at), y: row.y_of(F64(crossings[at].points(row.measure))) }
  })

  for at in 1..dots.size {
    if measured[at - 1] and measured[at] {
      stroke_line(pen, dots[at - 1], dots[at], "#f4ede130", 1.0)
    }
  }

  radius = (track.step * 0.2).clamp(1.8, 3.0)
  for at, dot in dots {
    if measured[at] {
      color = if chart.review is some(review) { color_of(review.truth[at]) } else { ink }
      fill_circle(pen, dot, if at == chart.lens.crossing { radius * 1.7 } else { radius }, color)
    } else {
      fill_circle(pen, Point { ..dot, y: row.top + row.height / 2.0 }, 1.2, line)
    }
  }
}

// Each crossing has a column, which the students share by the rival's odds on them.
fn draw_odds(pen: Pen, review: Review, track: Track, bottom: F64, height: F64) {
  for at, odds in review.reading.odds {
    var top = bottom - height
    for braider in Braider.all {
      part = odds[Int(braider)] * height
      pen.fill_style = dye_of(braider).body
      pen.fill_rect(track.edges[at] + 0.5, top, track.edges[at + 1] - track.edges[at] - 1.0, part)
      top += part
    }
  }
}
