// The picture of a sample.
import ../rules/braid { Sample }
import ./colors { dye_of }
import ./hair { draw_cuff, draw_locks, draw_tassel, half_width_for, lay_locks }
import ./layout { Track }
import ./pen { Extent, Pen, Point }

// `done` is how many crossings have been braided so far, and is at least 1.
pub data Swatch { sample: Sample, done: Int }

pub fn paint_swatch(pen: Pen, extent: Extent, swatch: Swatch) {
  braid = swatch.sample.braid
  dye = dye_of(swatch.sample.braider)
  step = extent.width * 3.6 / F64(braid.setting.thickness.crossing_count)
  track = Track(braid.crossings[..swatch.done], 10.0, step)
  half_width = half_width_for(track)
  locks = lay_locks(braid.crossings[..swatch.done], track, extent.height / 2.0, half_width)

  // The loose hair gets shorter as the braid grows.
  tip = Point { x: track.end(), y: locks[locks.size - 1].center.y }
  draw_tassel(pen, tip, max(extent.width - tip.x, 0.0), half_width, dye)
  draw_locks(pen, locks, List.filled(locks.size, dye))
  draw_cuff(pen, Point { x: track.start() - step * 0.4, y: locks[0].center.y }, half_width * 0.9)
}
