// The game that's on the table, and everything that the player can do to it.
import extra/undo { History }
import ./rules/braid { Braider, Setting }
import ./rules/challenge { BraidIndex, braid_count, first_challenge }
import ./rules/game { Game, Markings }
import ./rules/lens { Lens }
import ./rules/marking { Marking }

// What the pointer is dragging. A pin is known by the stretch that it begins, so every other move
// lets go of it first. `from` is the lens as it was before the press.
type Grip = nothing | lens(from: Lens) | pin(stretch: Int, before: Markings, from: Lens)

pub var game = Game(first_challenge)
pub var lens = Lens(@game.braids())
var grip = Grip.nothing
var history = History<Markings>.new()

pub live braids = @game.braids()
pub live holds_pin = @grip is :pin(_, _, _)
pub live can_undo = @history.can_undo()
pub live can_redo = @history.can_redo()

// These are all about what's under the lens.
pub live braid = @braids[@lens.braid]
pub live marking = @game.markings[@lens.braid]
pub live stretch_index = @marking.stretch_at(@lens.crossing)

pub live review = @game.verdict.map(verdict => verdict.reviews[@lens.braid])

pub live position =
  "Braid {@lens.braid + 1}, crossing {@lens.crossing + 1} of {@braid.crossings.size}"

pub fn begin(take next: Game, take its_lens: Lens) {
  @game = next
  @lens = its_lens
  @grip = :nothing
  @history.clear()
}

pub fn order(braider: Braider, setting: Setting) { @game.order(braider, setting) }

pub fn step_lens(by: Int) {
  let_go()
  @lens.slide_to(@lens.crossing + by)
}

pub fn change_braid(by: Int) {
  let_go()
  @lens.change_braid(by)
}

pub fn grab_lens(index: BraidIndex, crossing: Int) {
  let_go()
  @grip = :lens(@lens)
  @lens.place(index, crossing)
}

pub fn grab_pin(index: BraidIndex, stretch: Int) {
  let_go()
  @grip = :pin(stretch, @game.markings, @lens)
  @lens.place(index, @game.markings[index].stretches[stretch].start)
}

pub fn drag_to(crossing: Int) {
  match @grip {
    :nothing => {}
    :lens(_) => @lens.slide_to(crossing)
    :pin(stretch, _, _) => move_pin(stretch, crossing)
  }
}

// A whole drag of a pin is one step to undo.
pub fn let_go() {
  if @grip is :pin(_, before, _) { remember(before) }
  @grip = :nothing
}

// A pin goes back to where it was picked up.
pub fn cancel_drag() {
  if @grip is :pin(stretch, before, _) {
    move_pin(stretch, before[@lens.braid].stretches[stretch].start)
  }

  let_go()
}

// The lens goes back too, and forgets what the drag measured.
pub fn take_back_drag() {
  grip_before = copy @grip
  cancel_drag()
  if grip_before is :lens(from) | :pin(_, _, from) { @lens = from }
}

// Moves the handover that begins the stretch under the lens.
pub fn nudge_pin(by: Int) {
  stretch = @stretch_index
  if stretch == 0 or @game.is_over() { return }
  as_one_step(() => move_pin(stretch, @marking.stretches[stretch].start + by))
}

pub fn toggle_handover() {
  crossing = @lens.crossing
  as_one_step(() => change_marking(it => it.toggle_handover(crossing)))
}

pub fn name(braider: Braider) {
  crossing = @lens.crossing
  as_one_step(() => change_marking(it => it.name(crossing, braider)))
}

pub fn toggle_sure() {
  crossing = @lens.crossing
  as_one_step(() => change_marking(it => it.toggle_sure(crossing)))
}

pub fn undo() {
  let_go()
  var markings = copy @game.markings
  if @history.undo(edit markings) { @game.mark(markings) }
}

pub fn redo() {
  let_go()
  var markings = copy @game.markings
  if @history.redo(edit markings) { @game.mark(markings) }
}

// If a stretch still has no name, this takes the lens to it instead.
pub fn hand_in() {
  let_go()
  for index in 0..braid_count {
    if @game.markings[index].first_unnamed() is some(crossing) {
      return @lens.place(index, crossing)
    }
  }

  @game.hand_in()
  @lens.measure_everything()
  @history.clear()
}

// The lens goes along with the pin.
fn move_pin(stretch: Int, to: Int) {
  change_marking(it => it.move_handover(stretch, to))
  @lens.slide_to(@marking.stretches[stretch].start)
}

fn change_marking(change: fn(edit Marking)) {
  var markings = copy @game.markings
  change(edit markings[@lens.braid])
  @game.mark(markings)
}

fn as_one_step(change: fn()) {
  let_go()
  before = copy @game.markings
  change()
  remember(before)
}

fn remember(before: Markings) {
  if before != @game.markings { @history.record(before) }
}
