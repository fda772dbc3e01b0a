// Merges what other tabs have saved with what this one couldn't.
import ./challenge { ChallengeId }
import ./notebook { Notebook }

// The browser held `before`, and other tabs have since made that `now`. This tab's notebook gets
// their games, and keeps its own unsaved one of any challenge that they've left alone.
pub fn merge_saves(edit mine: Notebook, before: Notebook, now: Notebook) {
  // No game that another tab has saved gives way to one of this tab's.
  claim every game in mine.games {
    now.games.has(game)
      or now.game_for(game.id) is none
      or now.game_for(game.id) == before.game_for(game.id)
  }

  unsaved =
    mine.games.filter(game => not before.games.has(game) and not has_news(now, before, game.id))
  mine = now
  for game in unsaved { mine.write(game) }
}

fn has_news(now: Notebook, before: Notebook, id: ChallengeId) -> Bool {
  now.game_for(id) is some(game) and before.game_for(id) != game
}
