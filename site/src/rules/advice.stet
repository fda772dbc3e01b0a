// What the player would do well to do next. It goes only by what they've done, and gives nothing
// away.
import ./braid { Braider }
import ./game { Game }
import ./lens { Lens }

pub type Advice = order | measure | mark | name | next_braid | practice | hand_in

pub fn advise(game: Game, lens: Lens) -> Advice {
  if game.markings.all(marking => marking.first_unnamed() is none) {
    return if game.is_practice() { :practice } else { :hand_in }
  }

  if needs_samples(game) { return :order }

  marking = game.markings[lens.braid]
  if marking.stretches.size == 1 {
    return if is_mostly_measured(lens) { :mark } else { :measure }
  }

  if marking.first_unnamed() is none { :next_braid } else { :name }
}

// Being sure is optional, so this goes beside the advice, and never takes its place.
pub fn suggests_being_sure(game: Game) -> Bool {
  game.markings.any(marking => marking.first_unnamed() is none)
    and not game.markings.any(marking => marking.stretches.any(stretch => stretch.is_sure))
}

// Someone who has begun marking without a sample from everyone isn't nagged about it.
fn needs_samples(game: Game) -> Bool {
  game.samples_left() > 0
    and game.markings.all(marking => marking.stretches.size == 1)
    and Braider.all.any(braider => not game.samples.any(sample => sample.braider == braider))
}

fn is_mostly_measured(lens: Lens) -> Bool {
  flags = lens.measured[lens.braid]
  flags.count(is_measured => is_measured) * 4 >= flags.size * 3
}
