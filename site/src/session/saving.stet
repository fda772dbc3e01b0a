// Keeps the game on the table in step with the notebook. A move changes `on_table`, and
// `save_each_move` then catches up with the other tabs, and hands that game to store.stet.
import storage
import ../play
import ../rules/challenge { ChallengeId }
import ../rules/game { Game }
import ../rules/lens { Lens }
import ../rules/saved_game { SavedGame }
import ./store

pub live on_table = SavedGame(play.game, play.lens)

// That game as it was last opened or saved, so that only this tab's own moves are written. It's
// none until the address has opened one.
var before_move: SavedGame? = none

live other_tabs = storage.watch(store.notebook_key, on.outside_change: catch_up())

task save_each_move {
  restart on @on_table

  // A tab that was frozen may have missed another's saves, and mustn't undo its orders or verdict.
  catch_up()
  if @before_move is none or @before_move == @on_table { return }
  @before_move = @on_table
  store.save(@on_table)
}

// Takes up what other tabs have saved, and their moves in this same challenge.
pub fn catch_up() {
  if not store.read_news() { return }
  id = play.game.id()
  if store.notebook.game_for(id) is some(theirs) and @before_move != theirs { open(id) }
}

// Puts this challenge's saved game on the table, or else a fresh one.
pub fn open(id: ChallengeId) {
  (game, lens) = store.notebook.game_for(id)?.replay() else fresh_start(id)
  play.begin(game, lens)
  @before_move = @on_table
}

fn fresh_start(id: ChallengeId) -> (Game, Lens) {
  game = Game(id)
  (game, Lens(game.braids()))
}
