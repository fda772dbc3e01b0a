// The game that's on the table, and everything that the player can do to it.
import ./rules/braid { Braider, Setting }
import ./rules/challenge { ChallengeId }
import ./rules/game { Game }

pub var game = Game(ChallengeId { number: 1, level: :beginners })

pub live braids = @game.braids()

pub fn order(braider: Braider, setting: Setting) { @game.order(braider, setting) }
