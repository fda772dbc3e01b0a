import ./braid { Setting }
import ./challenge { first_challenge }
import ./game { Game }
import ./lens { Lens }
import ./saved_game { Order }
import ./tally { tally_of }

pub const setting = Setting { speed: :slow, thickness: :thick }

pub fn blank_game(number: Int) -> SavedGame {
  game = Game(ChallengeId { number, level: :beginners })
  SavedGame(game, Lens(game.braids()))
}

// Noor's and Zuri's samples, the first braid measured up to its 13th crossing, and given to Amara.
pub fn begun_game() -> SavedGame {
  var saved = blank_game(1)
  saved.orders = [Order { braider: :noor, setting }, Order { braider: :zuri, setting }]
  saved.lens.slide_to(10)
  saved.markings[0].name(0, :amara)
  saved
}

test "the notebook has one game for a challenge, and drops the one that was played longest ago" {
  var notebook = Notebook {}
  for number in 1..=50 { notebook.write(blank_game(number)) }
  orders = [Order { braider: :noor, setting }, Order { braider: :zuri, setting }]
  notebook.write(SavedGame { ..blank_game(1), orders, outcome: :won })
  notebook.write(blank_game(51))
  expect notebook.games.size == 50 and notebook.games[0].id.number == 3
  expect notebook.game_for(first_challenge)?.outcome == :won
  expect tally_of(notebook, :won) == 1 and tally_of(notebook, :lost) == 0
}
