// Draws a braid from its measurements. Tight crossings are narrow, loose ones shed stray hairs,
// spacing sets each one's length, and drift tilts it and pulls the braid off its line.
import browser
import ../rules/braid { Crossing, Measure }
import ./colors { Dye, brass }
import ./layout { Track }
import ./pen { Pen, Point, gradient, scatter, stroke_path }

// One crossing's lock of hair. It's drawn in units of its own length and half its width.
const lock_outline = "M-1.5 .62C-1 1.16 0 1.1 .6 .6C1 .26 1.4-.1 1.75-.42C.7-.5-.7-.1-1.5 .62Z"
const lock_grooves = "M-1.4 .64C-.6 .92 .3 .62 1.6-.36M-1.4 .6C-.6 .5 .3 .1 1.5-.4"

const lock_gleams =
  "M-1 .82C-.4 .96 .2 .76 .8 .3M-1 .62C-.4 .6 .2 .36 .9-.08M-.8 .36C-.3 .14 .2-.04 .7-.2"

// `side` is 1 or -1, since the locks come from each side in turn.
pub data Lock { center: Point, length: F64, half_width: F64, tilt: F64, side: F64, is_loose: Bool }

// The extra pixels keep a braid from turning into a thread on a phone.
pub fn half_width_for(track: Track) -> F64 { track.step * 0.85 + 3.0 }

pub fn lay_locks(crossings: [Crossing], track: Track, y: F64, half_width: F64) -> List<Lock> {
  var locks = List<Lock>(), wander = 0.0
  for at, crossing in crossings {
    // A braid is too stiff to follow each crossing's drift at once.
    wander += (F64(crossing.drift) * half_width * 0.014 - wander) * 0.3
    locks.push(Lock {
      center: Point { x: track.middle_of(at), y: y - wander },
      length: track.edges[at + 1] - track.edges[at],
      half_width: half_width * (1.0 - F64(crossing.tension) * 0.005),
      tilt: -Measure.drift.in_units(F64(crossing.drift)).to_radians(),
      side: if at % 2 == 0 { 1.0 } else { -1.0 },
      is_loose: crossing.tension < -12,
    })
  }

  locks
}

// `dyes` has a color for each lock.
pub fn draw_locks(pen: Pen, locks: [Lock], dyes: [Dye]) {
  (outline, grooves, gleams) = (Path2D(lock_outline), Path2D(lock_grooves), Path2D(lock_gleams))
  for at, lock in locks {
    dye = dyes[at]
    pen.save()

    // The next lock hides this one's tail, so it's moved on to center the part that shows.
    pen.translate(lock.center.x + lock.length * 0.4, lock.center.y)
    pen.rotate(lock.tilt)
    pen.scale(lock.length, lock.half_width * lock.side)
    if lock.is_loose { draw_stray_hair(pen, dye, scatter(at)) }
    shades = [dye.shadow, dye.body, dye.shine, dye.body, dye.shadow]
    pen.fill_style = gradient(pen, Point { x: -1.7, y: 0.9 }, Point { x: 1.4, y: -0.2 }, shades)
    pen.fill(outline)
    etch(pen, outline, dye.shadow, 0.07, 0.9)
    etch(pen, grooves, dye.shadow, 0.05, 0.45)
    etch(pen, gleams, dye.shine, 0.04, 0.6)
    pen.restore()
  }
}

fn etch(pen: Pen, path: Path2D, color: Str, width: F64, opacity: F64) {
  pen.global_alpha = opacity
  pen.stroke_style = color
  pen.line_width = width
  pen.stroke(path)
}

fn draw_stray_hair(pen: Pen, dye: Dye, curl: F64) {
  pen.begin_path()
  pen.move_to(-1.0, 0.7)
  pen.quadratic_curve_to(-0.1, 1.1 + curl * 0.3, 0.5 + curl, 1.5 - curl * 0.4)
  pen.global_alpha = 0.55
  stroke_path(pen, dye.shine, 0.04)
  pen.global_alpha = 1.0
}

// The loose ends of the hair, below the last crossing.
pub fn draw_tassel(pen: Pen, root: Point, length: F64, spread: F64, dye: Dye) {
  for hair in 0..48 {
    fan = scatter(hair) * 2.0 - 1.0
    reach = length * (1.0 - fan * fan * 0.3) * (0.75 + scatter(hair + 100) * 0.25)
    pen.begin_path()
    pen.move_to(root.x, root.y + fan * spread * 0.4)
    pen.quadratic_curve_to(
      root.x + reach * 0.5,
      root.y + fan * spread * 1.5,
      root.x + reach,
      root.y + fan * spread * 0.9,
    )
    stroke_path(pen, [dye.body, dye.shadow, dye.body, dye.shine][hair % 4], 0.9)
  }
}

// A brass band round the hair.
pub fn draw_cuff(pen: Pen, center: Point, half_height: F64) {
  half_length = half_height * 0.6
  (top, bottom) = (center.y - half_height, center.y + half_height)
  shades = [brass.body, brass.shine, brass.body, brass.shadow]
  pen.fill_style = gradient(pen, Point { ..center, y: top }, Point { ..center, y: bottom }, shades)
  pen.begin_path()
  pen.round_rect(center.x - half_length, top, half_length * 2.0, bottom - top, [half_length * 0.4])
  pen.fill()
  pen.begin_path()
  for offset in [-0.5, 0.5] {
    pen.move_to(center.x + half_length * offset, top + 1.0)
    pen.line_to(center.x + half_length * offset, bottom - 1.0)
  }

  stroke_path(pen, brass.shadow, 0.7)
}
