// Turns the pointer's events on a canvas into moves.
import ../art/layout { Track, lane_at, ribbon_y, tracks }
import ../art/pen { Extent }
import ../play

// A press within this many pixels of a pin's head takes hold of it.
const pin_reach = 15.0

// The pointer that was pressed last. Any other finger that's on the screen is ignored.
var holder = 0

// How far to the right of its pin that pointer was pressed. The pin keeps that distance from it.
var off_center = 0.0

pub var is_over_pin = false

pub fn press_stage(event: PointerEvent) {
  if event.button != 0 { return }
  @holder = event.id
  index = lane_at(extent_of(event), event.y)
  track = track_of(index, event)
  if pin_under(event) is some(stretch) {
    @off_center = event.x - track.edges[play.game.markings[index].stretches[stretch].start]
    play.grab_pin(index, stretch)
  } else {
    play.grab_lens(index, track.crossing_at(event.x))
  }
}

pub fn press_chart(event: PointerEvent) {
  if event.button != 0 { return }
  @holder = event.id
  play.grab_lens(play.lens.braid, track_of(play.lens.braid, event).crossing_at(event.x))
}

pub fn move_on_stage(event: PointerEvent) {
  drag(event)
  @is_over_pin = play.holds_pin or pin_under(event) is not none
}

pub fn drag(event: PointerEvent) {
  if event.id != @holder { return }
  track = track_of(play.lens.braid, event)
  if play.holds_pin {
    play.drag_to(track.edge_near(event.x - @off_center))
  } else {
    play.drag_to(track.crossing_at(event.x))
  }
}

// The button has come up, or the page has lost the pointer, as it does to a context menu.
pub fn release(event: PointerEvent) {
  if event.id == @holder { play.let_go() }
}

// The browser has taken the touch for itself, most often to scroll the page.
pub fn cancel(event: PointerEvent) {
  if event.id == @holder { play.cancel_drag() }
}

// The stretch that begins at the nearest pin, if that's within reach.
fn pin_under(event: PointerEvent) -> Int? {
  if play.game.is_over() { return none }
  index = lane_at(extent_of(event), event.y)
  (track, marking) = (track_of(index, event), play.game.markings[index])
  rise = event.y - ribbon_y(extent_of(event), index)
  distances = marking.stretches[1..].map(it => (track.edges[it.start] - event.x).hypot(rise))
  nearest = try distances.min()
  if nearest > pin_reach { return none }
  1 + try distances.find(nearest)
}

fn extent_of(event: PointerEvent) -> Extent { Extent { width: event.width, height: event.height } }

fn track_of(index: Int, event: PointerEvent) -> Track { tracks(play.braids, event.width)[index] }
