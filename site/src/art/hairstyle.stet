// The picture of the finished hairstyle. It's slow to paint, so the lens has a canvas of its own on
// top of it.
import ../rules/braid { Braid, Braider }
import ./colors { chestnut, dye_of }
import ./hair { draw_cuff, draw_locks, draw_tassel, half_width_for, lay_locks }
import ./layout { Track, braid_y, is_narrow, root_x, tracks }
import ./pen { Extent, Pen, Point }
import ./portrait { draw_portrait }

// `revealed` has, for each braid, the braiders of as many crossings as are dyed in their colors.
pub data Hairstyle { braids: List<Braid>, revealed: List<List<Braider>> }

pub fn paint_hairstyle(pen: Pen, extent: Extent, style: Hairstyle) {
  laid = tracks(style.braids, extent.width)
  if not is_narrow(extent.width) { draw_model(pen, extent, laid) }
  for index, track in laid { draw_braid(pen, extent, style, index, track) }
}

fn draw_model(pen: Pen, extent: Extent, laid: [Track]) {
  room = Extent { ..extent, width: root_x(extent.width) }
  roots = List.filled_by(laid.size, i => Point {
    x: room.width - laid[i].step * 0.5,
    y: braid_y(extent, i),
  })

  draw_portrait(pen, room, roots, laid.map(track => half_width_for(track) * 0.7))
}

pub fn draw_braid(pen: Pen, extent: Extent, style: Hairstyle, index: Int, track: Track) {
  half_width = half_width_for(track)
  locks = lay_locks(style.braids[index].crossings, track, braid_y(extent, index), half_width)
  dyes = List.filled_by(locks.size, at => style.revealed[index].get(at).map(dye_of) else chestnut)
  root = Point { x: track.start() - track.step * 0.4, y: locks[0].center.y }
  tip = Point { x: track.end() + track.step * 0.7, y: locks[locks.size - 1].center.y }
  draw_tassel(pen, tip, extent.width * 0.05, half_width, dyes[dyes.size - 1])
  draw_locks(pen, locks, dyes)
  draw_cuff(pen, root, half_width * 0.95)
  draw_cuff(pen, tip, half_width * 0.7)
}
