// Keeps the game on the table in step with the page's address.
import router
import ./play
import ./rules/challenge { ChallengeId, Level, Number, first_challenge, last_number }
import ./rules/game { Game }
import ./rules/lens { Lens }

live addressed = challenge_in_address()

fn challenge_in_address() -> ChallengeId? {
  number = try Number.of(try (try router.query("challenge")).to_int())
  level = try Level.from_name(try router.query("class"))
  ChallengeId { number, level }
}

fn address_of(id: ChallengeId) -> Href { "?challenge={id.number}&class={id.level.name}" }

task follow_address {
  restart on @addressed

  if @addressed is some(id) { open(id) } else { router.replace(address_of(first_challenge)) }
}

fn open(id: ChallengeId) {
  game = Game(id)
  play.begin(game, Lens(game.braids()))
}

pub fn new_challenge(level: Level) {
  // Counting on from the present number never gives that one again.
  number = (play.game.id().number + Random.below(last_number - 1)) % last_number + 1
  router.push(address_of(ChallengeId { number, level }))
}
