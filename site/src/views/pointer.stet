// Turns the pointer's events on a canvas into moves.
import ../art/layout { Track, lane_at, ribbon_y, tracks }
import ../art/pen { Extent }
import ../play

// A press within this many pixels of a pin's head takes hold of it.
const pin_reach = 15.0

// The pointer that was pressed last. Any other finger that's on the screen is ignored.
var holder = 0

pub var is_over_pin = false

pub fn press_stage(event: PointerEvent) {
  if event.button != 0 { return }
  @holder = event.id
  index = lane_at(extent_of(event), event.y)
  if pin_under(event) is some(stretch) {
    play.grab_pin(index, stretch)
  } else {
    play.grab_lens(index, track_of(index, event).crossing_at(event.x))
  }
}

pub fn press_chart(event: PointerEvent) {
  if event.button != 0 { return }
  @holder = event.id
  play.grab_lens(play.lens.braid, track_of(play.lens.braid, event).crossing_at(event.x))
}

pub fn move_on_stage(event: PointerEvent) {
  drag(event)
  @is_over_pin = play.holds_pin or pin_under(event) is not none
}

pub fn drag(event: PointerEvent) {
  if event.id != @holder { return }
  track = track_of(play.lens.braid, event)

  // A pin sits on a crossing's leading edge, which is half a step before its middle.
  play.drag_to(track.crossing_at(if play.holds_pin { event.x + track.step / 2.0 } else { event.x }))
}

pub fn release(event: PointerEvent) {
  if event.id == @holder { play.let_go() }
}

// The stretch that begins at the nearest pin, if that's within reach.
fn pin_under(event: PointerEvent) -> Int? {
  if play.game.is_over() { return none }
  index = lane_at(extent_of(event), event.y)
  (track, marking) = (track_of(index, event), play.game.markings[index])
  rise = event.y - ribbon_y(extent_of(event), index)
  distances = marking.stretches[1..].map(it => (track.edges[it.start] - event.x).hypot(rise))
  nearest = try distances.min()
  if nearest > pin_reach { return none }
  1 + try distances.find(nearest)
}

fn extent_of(event: PointerEvent) -> Extent { Extent { width: event.width, height: event.height } }

fn track_of(index: Int, event: PointerEvent) -> Track { tracks(play.braids, event.width)[index] }
