// The game that's on the table, and everything that the player can do to it.
import ./rules/braid { Braider, Setting }
import ./rules/challenge { BraidIndex, ChallengeId }
import ./rules/game { Game }
import ./rules/lens { Lens }
import ./rules/marking { Marking }

// What a pointer is dragging.
type Grip = nothing | lens

pub var game = Game(ChallengeId { number: 1, level: :beginners })
pub var lens = Lens(@game.braids())
var grip = Grip.nothing

pub live braids = @game.braids()

// These are all about what's under the lens.
pub live braid = @braids[@lens.braid]
pub live marking = @game.markings[@lens.braid]
pub live stretch_index = @marking.stretch_at(@lens.crossing)

pub live position =
  "Braid {@lens.braid + 1}, crossing {@lens.crossing + 1} of {@braid.crossings.size}"

pub fn order(braider: Braider, setting: Setting) { @game.order(braider, setting) }

pub fn step_lens(by: Int) { @lens.slide_to(@lens.crossing + by) }

pub fn change_braid(by: Int) { @lens.change_braid(by) }

pub fn grab_lens(index: BraidIndex, crossing: Int) {
  @lens.place(index, crossing)
  @grip = :lens
}

pub fn drag_to(crossing: Int) {
  if @grip == :lens { @lens.slide_to(crossing) }
}

pub fn let_go() { @grip = :nothing }

pub fn toggle_handover() {
  crossing = @lens.crossing
  change_marking(it => it.toggle_handover(crossing))
}

pub fn name(braider: Braider) {
  crossing = @lens.crossing
  change_marking(it => it.name(crossing, braider))
}

fn change_marking(change: fn(edit Marking)) {
  var markings = copy @game.markings
  change(edit markings[@lens.braid])
  @game.mark(markings)
}
