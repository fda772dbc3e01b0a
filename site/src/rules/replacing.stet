// When the game that a link carries may take the place of a saved one.
import ./challenge { BraidIndex }
import ./marking { Stretch }
import ./notebook { Notebook, with_latest }
import ./saved_game { SavedGame }

// The worst that a game from a link would write over, if it took the place of its challenge's saved
// one. Progress is marks and measurements.
pub type Loss = nothing | progress | samples | verdict

// Progress is kept until the player has been asked, and has chosen to lose it.
pub type Choice = keep_progress | lose_progress

// Saves a game from a link, unless that would lose a verdict, a sample, or progress that's to be
// kept. Returns the loss that stopped it, or `nothing`.
pub fn save_carried(edit notebook: Notebook, take carried: SavedGame, choice: Choice) -> Loss {
  spec saved = old notebook.game_for(carried.id)
  claim if result == :nothing {
    notebook.game_for(carried.id) == carried
  } else {
    identical(notebook, old notebook)
  }

  claim match saved {
    none => result == :nothing
    some(game) if game.outcome is not none => result == :verdict
    some(game) if not game.orders.is_prefix_of(carried.orders) => result == :samples
    some(game) => result
      == if choice == :lose_progress or loses_no_progress(game, carried) {
        :nothing
      } else {
        :progress
      }
  }

  // Whatever the player has answered, a game that's still saved has every sample that it had.
  claim every after in notebook.games {
    if not (old notebook).games.has(after) and (old notebook).game_for(after.id) is some(before) {
      before.orders.is_prefix_of(after.orders)
    }
  }

  claim if result == :nothing { notebook.games == with_latest((old notebook).games, carried) }

  loss = loss_from(notebook, carried)
  if loss is :verdict | :samples or (loss == :progress and choice == :keep_progress) { return loss }
  notebook.write(carried)
  :nothing
}

spec fn loses_no_progress(saved: SavedGame, carried: SavedGame) -> Bool {
  every index: BraidIndex {
    marking = saved.markings[index]
    (marking == carried.markings[index] or marking.stretches == [Stretch { start: 0 }])
      and every at, was_measured in saved.lens.measured[index] {
        if was_measured { carried.lens.measured[index].get(at) == true }
      }
  }
}

fn loss_from(notebook: Notebook, carried: SavedGame) -> Loss {
  saved = notebook.game_for(carried.id) else return :nothing
  if saved.outcome is not none { return :verdict }
  if saved.orders != carried.orders[..min(saved.orders.size, carried.orders.size)] {
    return :samples
  }

  if keeps_progress(saved, carried) { :nothing } else { :progress }
}

// There's no telling which of two different sets of marks is the later, so only a braid with none
// gives way.
fn keeps_progress(saved: SavedGame, carried: SavedGame) -> Bool {
  for index, marking in saved.markings {
    if marking != carried.markings[index] and marking.stretches != [Stretch { start: 0 }] {
      return false
    }

    for at, was_measured in saved.lens.measured[index] {
      if was_measured and carried.lens.measured[index].get(at) != true { return false }
    }
  }

  true
}
