// Picks another challenge at random, and goes to its address.
import router
import ../play
import ../rules/challenge { ChallengeId, Level, last_number, other_number }
import ./address { address_of }

pub fn new_challenge(level: Level) {
  // There's one roll, with a side for each of the other numbers.
  claim Random.below.calls.size == 1
  claim before Random.below(sides) { sides == last_number - 1 }

  number = other_number(play.game.id().number, Random.below(last_number - 1))
  router.push(address_of(ChallengeId { number, level }))
}
