// Brings over the game that a link carries, and asks first if that would lose progress.
import widgets/dialog
import ../rules/carry { read_game_part }
import ../rules/challenge { ChallengeId }
import ../rules/replacing { Choice, Loss }
import ../rules/saved_game { SavedGame }
import ./saving
import ./store

// Returns a warning if the game was refused. The table then keeps the game that it has.
pub fn bring_over(id: ChallengeId, part: Str) -> Text? {
  carried = read_game_part(id, part) else return "That link's game couldn't be read."
  var loss = save_and_open(carried, :keep_progress)
  if loss == :progress and await agrees_to_replace(carried) {
    loss = save_and_open(carried, :lose_progress)
  }

  match loss {
    :nothing | :progress => none
    :samples => "You've ordered samples here that the link doesn't have, so its game wasn't opened."
    :verdict => "You've already finished this hairstyle here, so that link's game wasn't opened."
  }
}

// This goes by what's saved now, since another tab may have played on during the question.
fn save_and_open(carried: SavedGame, choice: Choice) -> Loss {
  saving.catch_up()
  loss = store.save_from_link(carried, choice)
  if loss == :nothing { saving.open(carried.id) }
  loss
}

fn agrees_to_replace(carried: SavedGame) -> Bool {
  await dialog.confirm(
    "Replace your game here with the link's?",
    detail: "This browser has another game of {carried.id.label()}. Replacing it loses any marks and measurements that the link doesn't have.",
    accept: "Use the link's game",
    decline: "Keep the one here",
    is_destructive: true,
  )
}
