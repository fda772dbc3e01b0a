// The picture of the finished hairstyle, with the lens on it.
import browser
import ../rules/braid { Braid }
import ../rules/lens { Lens }
import ./colors { chestnut, faint, ink }
import ./hair { draw_cuff, draw_locks, draw_tassel, half_width_for, lay_locks }
import ./layout { Track, braid_y, is_narrow, root_x, tracks }
import ./loupe { draw_loupe }
import ./pen { Extent, Pen, Point, write }
import ./portrait { draw_portrait }

pub data Stage { braids: List<Braid>, lens: Lens }

pub fn paint_stage(pen: Pen, extent: Extent, stage: Stage) {
  laid = tracks(stage.braids, extent.width)
  if not is_narrow(extent.width) { draw_model(pen, extent, laid) }
  for index, track in laid {
    draw_caption(pen, extent, stage, index)
    draw_braid(pen, extent, stage, index, track)
  }

  (index, track) = (stage.lens.braid, laid[stage.lens.braid])
  center = Point { x: track.middle_of(stage.lens.crossing), y: braid_y(extent, index) }
  radius = min(extent.height / 8.6, extent.width / 15.0)
  draw_loupe(pen, center, radius, () => draw_braid(pen, extent, stage, index, track))
}

fn draw_model(pen: Pen, extent: Extent, laid: [Track]) {
  room = Extent { ..extent, width: root_x(extent.width) }
  roots = List.filled_by(laid.size, i => Point {
    x: room.width - laid[i].step * 0.5,
    y: braid_y(extent, i),
  })

  draw_portrait(pen, room, roots, laid.map(track => half_width_for(track) * 0.7))
}

fn draw_caption(pen: Pen, extent: Extent, stage: Stage, index: Int) {
  caption = "Braid {index + 1} · {stage.braids[index].setting.label()}"
  at = Point { x: extent.width - 14.0, y: braid_y(extent, index) - extent.height * 0.105 }
  write(pen, caption, at, if index == stage.lens.braid { ink } else { faint }, align: :right)
}

fn draw_braid(pen: Pen, extent: Extent, stage: Stage, index: Int, track: Track) {
  half_width = half_width_for(track)
  locks = lay_locks(stage.braids[index].crossings, track, braid_y(extent, index), half_width)
  root = Point { x: track.start() - track.step * 0.4, y: locks[0].center.y }
  tip = Point { x: track.end() + track.step * 0.4, y: locks[locks.size - 1].center.y }
  draw_tassel(pen, tip, extent.width * 0.055, half_width, chestnut)
  draw_locks(pen, locks, List.filled(locks.size, chestnut))
  draw_cuff(pen, root, half_width * 0.95)
  draw_cuff(pen, tip, half_width * 0.7)
}
