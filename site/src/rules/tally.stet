// The count of wins, draws and losses, which leaves practice out.
import ./game { Outcome }
import ./notebook { Notebook }
import ./saved_game { SavedGame }

spec fn has_seen_two_students(saved: SavedGame) -> Bool {
  orders = saved.orders[..min(saved.orders.size, saved.id.level.sample_budget)]
  any one in orders {
    any other in orders { one.braider != other.braider }
  }
}

pub fn tally_of(notebook: Notebook, outcome: Outcome) -> Size {
  claim result
    == notebook.games.count(saved => saved.outcome == outcome and has_seen_two_students(saved))

  notebook.games.count(saved => saved.outcome == outcome and not saved.is_practice())
}
