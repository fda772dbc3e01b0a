// Turns the pointer's events on a canvas into moves.
import ../art/layout { Track, lane_at, ribbon_y, tracks }
import ../art/pen { Extent }
import ../play

// A press within this many pixels of a pin's head takes hold of it.
const pin_reach = 15.0

// A finger that has moved no more pixels than this hasn't yet shown which way it's going.
const finger_shake = 8.0

pub type Place = stage | chart
data Touch { place: Place, press: PointerEvent, latest: PointerEvent }

// The pointer that was pressed last. Any other finger that's on the screen is ignored.
var holder = 0

// How far to the right of its pin that pointer was pressed. The pin keeps that distance from it.
var off_center = 0.0

// A finger or a pen may be starting to scroll, so its press waits until it's lifted or goes
// sideways.
var waiting: Touch? = none

pub var is_over_pin = false

pub fn press(place: Place, event: PointerEvent) {
  if event.button != 0 { return }
  @holder = event.id
  play.let_go()
  @waiting = if can_scroll(event) { Touch { place, press: event, latest: event } } else { none }
  if @waiting is none { take_hold(place, event) }
}

pub fn move_on_stage(event: PointerEvent) {
  drag(event)
  @is_over_pin = play.holds_pin or pin_under(event) is not none
}

pub fn drag(event: PointerEvent) {
  if event.id != @holder { return }
  touch = copy @waiting else return follow(event)
  @waiting = Touch { ..touch, latest: event }
  across = (event.client_x - touch.press.client_x).abs()
  if across > max(finger_shake, (event.client_y - touch.press.client_y).abs()) { stop_waiting() }
}

// The button has come up, or the page has lost the pointer, as it does to a context menu.
pub fn release(event: PointerEvent) {
  if event.id != @holder { return }
  stop_waiting()
  play.let_go()
}

// The browser has taken the pointer for itself, most often to scroll the page.
pub fn cancel(event: PointerEvent) {
  if event.id != @holder { return }
  @waiting = none
  if can_scroll(event) { play.take_back_drag() } else { play.cancel_drag() }
}

fn can_scroll(event: PointerEvent) -> Bool { event.touch or event.pen }

// The touch is no scroll, so it does all that a mouse would have done by now.
fn stop_waiting() {
  touch = @waiting.take() else return
  take_hold(touch.place, touch.press)
  follow(touch.latest)
}

fn take_hold(place: Place, event: PointerEvent) {
  index = if place == :stage { lane_at(extent_of(event), event.y) } else { play.lens.braid }
  track = track_of(index, event)
  if place == :stage and pin_under(event) is some(stretch) {
    @off_center = event.x - track.edges[play.game.markings[index].stretches[stretch].start]
    play.grab_pin(index, stretch)
  } else {
    play.grab_lens(index, track.crossing_at(event.x))
  }
}

fn follow(event: PointerEvent) {
  track = track_of(play.lens.braid, event)
  if play.holds_pin {
    play.drag_to(track.edge_near(event.x - @off_center))
  } else {
    play.drag_to(track.crossing_at(event.x))
  }
}

// The stretch that begins at the nearest pin, if that's within reach.
fn pin_under(event: PointerEvent) -> Int? {
  if play.game.is_over() { return none }
  index = lane_at(extent_of(event), event.y)
  (track, marking) = (track_of(index, event), play.game.markings[index])
  rise = event.y - ribbon_y(extent_of(event), index)
  distances = marking.stretches[1..].map(it => (track.edges[it.start] - event.x).hypot(rise))
  nearest = try distances.min()
  if nearest > pin_reach { return none }
  1 + try distances.find(nearest)
}

fn extent_of(event: PointerEvent) -> Extent { Extent { width: event.width, height: event.height } }

fn track_of(index: Int, event: PointerEvent) -> Track { tracks(play.braids, event.width)[index] }
