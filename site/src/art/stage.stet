// What lies over the hairstyle: the captions, the marks and the lens.
import browser
import ../rules/game { Markings, Review, Verdict }
import ../rules/lens { Lens }
import ./colors { faint, ink }
import ./hairstyle { Hairstyle, draw_braid }
import ./layout { Track, braid_y, is_narrow, ribbon_y, tracks }
import ./loupe { draw_loupe }
import ./pen { Extent, Pen, Point, write }
import ./ribbon { draw_attempt, draw_marking, draw_needles, draw_sure_rules }

// The width of the longest caption, and a little to spare.
const caption_room = 155.0

pub data Stage { style: Hairstyle, lens: Lens, markings: Markings, verdict: Verdict? }

pub fn paint_stage(pen: Pen, extent: Extent, stage: Stage) {
  laid = tracks(stage.style.braids, extent.width)
  for index, track in laid {
    caption = caption_for(extent, stage, index, track)
    write(
      pen,
      caption.text,
      caption.at,
      if index == stage.lens.braid { ink } else { faint },
      align: caption.align,
    )
    draw_needles(
      pen,
      track,
      braid_y(extent, index) - min(20.0, extent.height / 14.0),
      ribbon_y(extent, index) - 8.0,
      stage.markings[index],
    )
  }

  draw_lens(pen, extent, stage, laid[stage.lens.braid])
  for index, track in laid {
    if stage.verdict is some(verdict) {
      draw_review(pen, extent, verdict.reviews[index], index, track)
      draw_sure_rules(pen, track, ribbon_y(extent, index) - 16.0, stage.markings[index])
    } else {
      draw_ribbon(pen, extent, stage, index, track)
    }
  }
}

fn draw_lens(pen: Pen, extent: Extent, stage: Stage, track: Track) {
  index = stage.lens.braid
  (center, radius) = lens_circle(extent, stage.lens, track)
  draw_loupe(pen, center, radius, () => draw_braid(pen, extent, stage.style, index, track))
}

// The lens's center and radius. `track` is that of the braid under it.
fn lens_circle(extent: Extent, lens: Lens, track: Track) -> (Point, F64) {
  center = Point { x: track.middle_of(lens.crossing), y: braid_y(extent, lens.braid) }
  (center, min(extent.height / 9.6, extent.width / 15.0))
}

data Caption { text: Text, at: Point, align: CanvasTextAlign }

// A caption is over its braid's tip, and goes to the root when the lens comes near. On a phone both
// ends are near the middle, so it takes the farther one.
fn caption_for(extent: Extent, stage: Stage, index: Int, track: Track) -> Caption {
  text = "Braid {index + 1} · {stage.style.braids[index].setting.label()}"
  at = Point { x: extent.width - 14.0, y: braid_y(extent, index) - extent.height * 0.103 }
  if index == stage.lens.braid {
    (center, radius) = lens_circle(extent, stage.lens, track)
    if center.x > max(at.x - caption_room - radius, extent.width / 2.0) {
      x = if is_narrow(extent.width) { 14.0 } else { track.start() }
      return Caption { text, at: Point { ..at, x }, align: :left }
    }
  }

  Caption { text, at, align: :right }
}

fn draw_ribbon(pen: Pen, extent: Extent, stage: Stage, index: Int, track: Track) {
  marking = stage.markings[index]
  chosen = if index == stage.lens.braid {
    some(marking.stretch_at(stage.lens.crossing))
  } else {
    none
  }

  draw_marking(pen, track, ribbon_y(extent, index), marking, chosen)
}

fn draw_review(pen: Pen, extent: Extent, review: Review, index: Int, track: Track) {
  for (side, hands, offset) in [
    ("You", review.answer, -7.0),
    ("Rival", review.reading.hands, 7.0),
  ] {
    y = ribbon_y(extent, index) + offset
    draw_attempt(pen, track, y, hands, review.truth)
    write(pen, side, Point { x: track.end() + 5.0, y }, faint)
  }
}
