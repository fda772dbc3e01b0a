// Reads and writes the page's address, and opens the game that it leads to.
import browser
import router
import widgets/toasts
import ../rules/carry { game_part }
import ../rules/challenge { ChallengeId, Level, Number, first_challenge }
import ./link
import ./saving
import ./store

live addressed = challenge_in_address()

// The challenge that a damaged link led to, until another one opens.
var stand_in: ChallengeId? = none

fn challenge_in_address() -> ChallengeId? {
  number = try Number.of(try (try router.query("challenge")).to_int())
  level = try Level.from_name(try router.query("class"))
  ChallengeId { number, level }
}

pub fn address_of(id: ChallengeId) -> Href { "?challenge={id.number}&class={id.level.name}" }

// The game part's name is one letter, so that it's still known for one wherever it's cut short.
pub fn link_to_game() -> Text {
  game = saving.on_table
  "{window.origin}{window.location.pathname}{address_of(game.id)}&g={game_part(game)}"
}

// The challenge opens first, as from the plain link, so it's there if the link's game is refused.
task follow_address {
  restart on @addressed

  id = @addressed else return go_to_last_played()
  if @stand_in != id { @stand_in = none }
  saving.open(id)
  part = router.query("g") else return

  // Otherwise a reload would bring the game over again, and "Copy link" would give it to a friend.
  router.replace(address_of(id))
  if await link.bring_over(id, part) is some(warning) { await warn_until_stopped(warning, "OK") }
}

fn go_to_last_played() {
  last = store.notebook.games.last()?.id else first_challenge
  if ["challenge", "class", "g"].any(name => router.query(name) is not none) { @stand_in = last }
  router.replace(address_of(last))
}

task warn_of_stand_in {
  restart on @stand_in

  id = @stand_in else return
  warning = "That link names no challenge. This is {id.label()} instead."
  await warn_until_stopped(warning, "Play this one")
}

// A toast that has a button goes when its task is stopped.
fn warn_until_stopped(warning: Str, button: Str) {
  _ = await toasts.show_with_button(warning, button, kind: :warning, duration: 0s)
}
