// Turns the pointer's events on a canvas into moves.
import ../art/layout { Track, lane_at, tracks }
import ../art/pen { Extent }
import ../play

pub fn press_stage(event: PointerEvent) {
  if event.button != 0 { return }
  index = lane_at(Extent { width: event.width, height: event.height }, event.y)
  play.grab_lens(index, track_of(index, event).crossing_at(event.x))
}

pub fn press_chart(event: PointerEvent) {
  if event.button != 0 { return }
  play.grab_lens(play.lens.braid, track_of(play.lens.braid, event).crossing_at(event.x))
}

pub fn drag(event: PointerEvent) {
  play.drag_to(track_of(play.lens.braid, event).crossing_at(event.x))
}

fn track_of(index: Int, event: PointerEvent) -> Track { tracks(play.braids, event.width)[index] }
