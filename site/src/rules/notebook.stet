// The player's recent games, with one for each challenge.
import json { Json }
import ./challenge { ChallengeId }
import ./saved_game { SavedGame }

const most_games = 50

// What README.md promises. The claims go by this, so that a slip in `most_games` breaks them.
const promised_games = 50

// A saved text that couldn't all be read, and how many games were lost with it.
pub data Damage { text: Text, lost: Int }

// The game that was played last is at the end.
pub data Notebook { games: List<SavedGame> = [], damage: Damage? = none }

// A notebook's games were called its pages when the first ones were saved.
Notebook is Json {
  skip damage
  games as "pages"
}

pub fn Notebook.game_for(self, id: ChallengeId) -> SavedGame? {
  claim (result is none) == every game in @games { game.id != id }
  claim if result is some(game) { game.id == id and @games.has(game) }

  @games.first_where(game => game.id == id)
}

// The latest game goes last. Only the oldest of the other challenges' are lost, and only to make
// room for it.
pub spec fn with_latest(games: [SavedGame], latest: SavedGame) -> [SavedGame] {
  others = games.filter(other => other.id != latest.id)
  others[max(others.size + 1 - promised_games, 0)..] + [latest]
}

pub fn Notebook.write(edit self, take game: SavedGame) {
  claim @game_for(game.id) == game and @games.count(other => other.id == game.id) == 1
  claim @games == with_latest(old @games, game)

  @games.retain(other => other.id != game.id)
  @games.push(game)
  if @games.size > most_games { @games.remove_range(0, @games.size - most_games) }
}
