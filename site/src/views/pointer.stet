// Turns the pointer's events on a canvas into moves.
import ../art/layout { Track, lane_at, ribbon_y, tracks }
import ../art/pen { Extent }
import ../drag { Grip, Place, Touch }
import ../play
import ./canvas { Canvas, Surface }

// A press within this many pixels of a pin's head takes hold of it.
const pin_reach = 15.0

// A finger that has moved no more pixels than this hasn't yet shown which way it's going.
const finger_shake = 8.0

pub view DragCanvas<T: Equal + Owned + Copy>(place: Place, scene: T, on.paint: Surface, ...Canvas) {
  var is_over_pin = false

  <Canvas
    class.over-pin={@is_over_pin}
    scene={scene}
    on.paint={on.paint(value)}
    on.pointerdown={press(place, event)}
    on.pointermove={
      move(event)
      @is_over_pin = place == :stage and (play.holds_pin or pin_under(event) is not none)
    }
    on.pointerup={release(event)}
    on.pointercancel={cancel(event)}
    on.lostpointercapture={release(event)}
    ...
  />
}

fn press(place: Place, event: PointerEvent) {
  if event.button != 0 { return }
  if can_scroll(event) {
    play.wait_with(Touch { place, press: event, latest: event })
  } else {
    take_hold(place, event)
  }
}

fn move(event: PointerEvent) {
  grip = grip_of(event) else return
  :waiting(earlier) = grip else return follow(event)
  touch = Touch { ..earlier, latest: event }
  if goes_sideways(touch) { stop_waiting(touch) } else { play.wait_with(touch) }
}

// The button has come up, or the page has lost the pointer, as it does to a context menu.
fn release(event: PointerEvent) {
  grip = grip_of(event) else return
  if grip is :waiting(touch) { stop_waiting(touch) }
  play.end_drag(:keep_moves)
}

// The browser has taken the pointer for itself, most often to scroll the page.
fn cancel(event: PointerEvent) {
  if grip_of(event) is none { return }
  play.end_drag(if can_scroll(event) { :put_all_back } else { :put_pin_back })
}

// This is none unless the event's pointer is the one that's dragging.
fn grip_of(event: PointerEvent) -> Grip? {
  drag = try play.drag
  if drag.pointer == event.id { drag.grip } else { none }
}

fn can_scroll(event: PointerEvent) -> Bool { event.touch or event.pen }

fn goes_sideways(touch: Touch) -> Bool {
  across = (touch.latest.client_x - touch.press.client_x).abs()
  across > max(finger_shake, (touch.latest.client_y - touch.press.client_y).abs())
}

// The touch is no scroll, so it does all that a mouse would have done by now.
fn stop_waiting(touch: Touch) {
  take_hold(touch.place, touch.press)
  follow(touch.latest)
}

fn take_hold(place: Place, event: PointerEvent) {
  if place == :chart { return grab_lens(play.lens.braid, event) }
  index = lane_at(extent_of(event), event.y)
  stretch = pin_under(event) else return grab_lens(index, event)
  pin_x = track_of(index, event).edges[play.game.markings[index].stretches[stretch].start]
  play.grab_pin(event.id, index, stretch, event.x - pin_x)
}

fn grab_lens(index: Int, event: PointerEvent) {
  play.grab_lens(event.id, index, track_of(index, event).crossing_at(event.x))
}

fn follow(event: PointerEvent) {
  track = track_of(play.lens.braid, event)
  if play.drag?.grip is some(:pin(pin, _)) {
    play.drag_to(track.edge_near(event.x - pin.off_center))
  } else {
    play.drag_to(track.crossing_at(event.x))
  }
}

// The stretch that begins at the nearest pin, if that's within reach.
fn pin_under(event: PointerEvent) -> Int? {
  if play.game.is_over() { return none }
  index = lane_at(extent_of(event), event.y)
  (track, marking) = (track_of(index, event), play.game.markings[index])
  rise = event.y - ribbon_y(extent_of(event), index)
  distances = marking.stretches[1..].map(it => (track.edges[it.start] - event.x).hypot(rise))
  nearest = try distances.min()
  if nearest > pin_reach { return none }
  1 + try distances.find(nearest)
}

fn extent_of(event: PointerEvent) -> Extent { Extent { width: event.width, height: event.height } }

fn track_of(index: Int, event: PointerEvent) -> Track { tracks(play.braids, event.width)[index] }
