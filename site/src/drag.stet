// All that's known of a drag, from the press to its end. play.stet holds the one that's under way.
import ./rules/game { Markings }
import ./rules/lens { Lens }

// `pointer` is the one that was pressed last. Any other finger that's on the screen is ignored.
pub data Drag { pointer: Int, grip: Grip }

// A finger or a pen may be starting to scroll, so it holds nothing until it's lifted or goes
// sideways. `from` is the lens as it was before the pointer took hold.
pub type Grip = waiting(Touch) | lens(from: Lens) | pin(Pin, from: Lens)

// The two canvases that can be dragged on.
pub type Place = stage | chart

pub data Touch { place: Place, press: PointerEvent, latest: PointerEvent }

// A pin is known by the stretch that it begins, so every other move lets go of it first. It keeps
// `off_center` pixels to the left of the pointer, as it was when it was pressed.
pub data Pin { stretch: Int, off_center: F64, before: Markings }

// What becomes of a drag's moves when it ends.
pub type Ending =
  | keep_moves
  | put_pin_back  // The lens goes along with the pin, and keeps what it has measured.
  | put_all_back  // The lens goes back too, and forgets what the drag measured.
