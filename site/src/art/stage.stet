// What lies over the hairstyle.
import ../rules/lens { Lens }
import ./colors { faint, ink }
import ./hairstyle { Hairstyle, draw_braid }
import ./layout { braid_y, tracks }
import ./loupe { draw_loupe }
import ./pen { Extent, Pen, Point, write }

pub data Stage { style: Hairstyle, lens: Lens }

pub fn paint_stage(pen: Pen, extent: Extent, stage: Stage) {
  laid = tracks(stage.style.braids, extent.width)
  for index, track in laid { draw_caption(pen, extent, stage, index) }

  (index, track) = (stage.lens.braid, laid[stage.lens.braid])
  center = Point { x: track.middle_of(stage.lens.crossing), y: braid_y(extent, index) }
  radius = min(extent.height / 9.6, extent.width / 15.0)
  draw_loupe(pen, center, radius, () => draw_braid(pen, extent, stage.style, index, track))
}

fn draw_caption(pen: Pen, extent: Extent, stage: Stage, index: Int) {
  caption = "Braid {index + 1} · {stage.style.braids[index].setting.label()}"
  at = Point { x: extent.width - 14.0, y: braid_y(extent, index) - extent.height * 0.098 }
  write(pen, caption, at, if index == stage.lens.braid { ink } else { faint }, align: :right)
}
