// The picture of the finished hairstyle.
import browser
import ../rules/braid { Braid }
import ./colors { chestnut }
import ./hair { Lock, draw_cuff, draw_locks, draw_tassel, half_width_for, lay_locks }
import ./layout { Track, braid_y, is_narrow, root_x, tracks }
import ./pen { Extent, Pen, Point }
import ./portrait { draw_portrait }

pub data Stage { braids: List<Braid> }

pub fn paint_stage(pen: Pen, extent: Extent, stage: Stage) {
  laid = tracks(stage.braids, extent.width)
  if not is_narrow(extent.width) {
    roots = List.filled_by(laid.size, i => Point {
      x: root_x(extent.width) - laid[i].step,
      y: braid_y(extent, i),
    })

    room = Extent { ..extent, width: root_x(extent.width) }
    draw_portrait(pen, room, roots, laid.map(track => half_width_for(track) * 0.6))
  }

  for index, braid in stage.braids {
    track = laid[index]
    locks = lay_locks(braid.crossings, track, braid_y(extent, index), half_width_for(track))
    draw_braid(pen, locks, track, extent.width * 0.055)
  }
}

fn draw_braid(pen: Pen, locks: [Lock], track: Track, tassel_length: F64) {
  root = Point { x: track.start() - track.step * 0.4, y: locks[0].center.y }
  tip = Point { x: track.end() + track.step * 0.4, y: locks[locks.size - 1].center.y }
  draw_tassel(pen, tip, tassel_length, half_width_for(track), chestnut)
  draw_locks(pen, locks, List.filled(locks.size, chestnut))
  draw_cuff(pen, root, half_width_for(track) * 0.95)
  draw_cuff(pen, tip, half_width_for(track) * 0.7)
}
