// The game that's on the table, and everything that the player can do to it.
import extra/undo { History }
import ./drag { Drag, Ending, Pin, Touch }
import ./rules/braid { Braider, Setting }
import ./rules/challenge { BraidIndex, braid_count, first_challenge }
import ./rules/game { Game, Markings }
import ./rules/lens { Lens }
import ./rules/marking { Marking }

pub var game = Game(first_challenge)
pub var lens = Lens(@game.braids())
pub var drag: Drag? = none
var history = History<Markings>.new()

pub live braids = @game.braids()
pub live holds_pin = @drag?.grip is some(:pin(_, _))
pub live can_undo = @history.can_undo()
pub live can_redo = @history.can_redo()

// These are all about what's under the lens.
pub live braid = @braids[@lens.braid]
pub live marking = @game.markings[@lens.braid]
pub live stretch_index = @marking.stretch_at(@lens.crossing)

pub live review = @game.verdict.map(verdict => verdict.reviews[@lens.braid])

pub live position =
  "Braid {@lens.braid + 1}, crossing {@lens.crossing + 1} of {@braid.crossings.size}"

pub fn begin(take next: Game, take its_lens: Lens) {
  interrupt_drag()
  @game = next
  @lens = its_lens
  @history.clear()
}

pub fn order(braider: Braider, setting: Setting) { @game.order(braider, setting) }

pub fn step_lens(by: Int) {
  interrupt_drag()
  @lens.slide_to(@lens.crossing + by)
}

pub fn change_braid(by: Int) {
  interrupt_drag()
  @lens.change_braid(by)
}

// Each of these three begins a drag, in place of any that's under way.
pub fn wait_with(touch: Touch) {
  interrupt_drag()
  @drag = Drag { pointer: touch.press.id, grip: :waiting(touch) }
}

pub fn grab_lens(pointer: Int, index: BraidIndex, crossing: Int) {
  interrupt_drag()
  @drag = Drag { pointer, grip: :lens(@lens) }
  @lens.place(index, crossing)
}

pub fn grab_pin(pointer: Int, index: BraidIndex, stretch: Int, off_center: F64) {
  interrupt_drag()
  @drag = Drag { pointer, grip: :pin(Pin { stretch, off_center, before: @game.markings }, @lens) }
  @lens.place(index, @game.markings[index].stretches[stretch].start)
}

pub fn drag_to(crossing: Int) {
  match @drag?.grip {
    none | some(:waiting(_)) => {}
    some(:lens(_)) => @lens.slide_to(crossing)
    some(:pin(pin, _)) => move_pin(pin.stretch, crossing)
  }
}

pub fn end_drag(ending: Ending) {
  ended = @drag.take() else return
  if ended.grip is :pin(pin, _) {
    if ending == :keep_moves {
      // A whole drag of a pin is one step to undo.
      remember(pin.before)
    } else {
      move_pin(pin.stretch, pin.before[@lens.braid].stretches[pin.stretch].start)
    }
  }

  if ending == :put_all_back and ended.grip is :lens(from) | :pin(_, from) { @lens = from }
}

// Any other move ends a drag where it is. A touch that's still waiting holds nothing, and goes on.
fn interrupt_drag() {
  if @drag?.grip is not some(:waiting(_)) { end_drag(:keep_moves) }
}

// Moves the handover that begins the stretch under the lens.
pub fn nudge_pin(by: Int) {
  stretch = @stretch_index
  if stretch == 0 or @game.is_over() { return }
  as_one_step(() => move_pin(stretch, @marking.stretches[stretch].start + by))
}

pub fn toggle_handover() {
  crossing = @lens.crossing
  as_one_step(() => change_marking(it => it.toggle_handover(crossing)))
}

pub fn name(braider: Braider) {
  crossing = @lens.crossing
  as_one_step(() => change_marking(it => it.name(crossing, braider)))
}

pub fn toggle_sure() {
  crossing = @lens.crossing
  as_one_step(() => change_marking(it => it.toggle_sure(crossing)))
}

pub fn undo() {
  interrupt_drag()
  var markings = copy @game.markings
  if @history.undo(edit markings) { @game.mark(markings) }
}

pub fn redo() {
  interrupt_drag()
  var markings = copy @game.markings
  if @history.redo(edit markings) { @game.mark(markings) }
}

// If a stretch still has no name, this takes the lens to it instead.
pub fn hand_in() {
  interrupt_drag()
  for index in 0..braid_count {
    if @game.markings[index].first_unnamed() is some(crossing) {
      return @lens.place(index, crossing)
    }
  }

  @game.hand_in()
  @lens.measure_everything()
  @history.clear()
}

// The lens goes along with the pin.
fn move_pin(stretch: Int, to: Int) {
  change_marking(it => it.move_handover(stretch, to))
  @lens.slide_to(@marking.stretches[stretch].start)
}

fn change_marking(change: fn(edit Marking)) {
  var markings = copy @game.markings
  change(edit markings[@lens.braid])
  @game.mark(markings)
}

fn as_one_step(change: fn()) {
  interrupt_drag()
  before = copy @game.markings
  change()
  remember(before)
}

fn remember(before: Markings) {
  if before != @game.markings { @history.record(before) }
}
