// One game, as it's saved or carried by a link. That has the player's moves and not the challenge,
// so the game is brought back by playing those moves again.
import json { Json }
import ./braid { Braider, Setting }
import ./challenge { ChallengeId }
import ./game { Game, Markings, Outcome, has_two_students }
import ./lens { Lens }

pub data Order { braider: Braider, setting: Setting }
Order is Json

// `outcome` is none until the answer has been handed in. A practice game has one too.
pub data SavedGame {
  id: ChallengeId,
  orders: List<Order>,
  markings: Markings,
  lens: Lens,
  outcome: Outcome?,
}

SavedGame is Json

pub fn SavedGame.new(game: Game, lens: Lens) -> SavedGame {
  claim match game.verdict {
    none => result.outcome is none
    some(verdict) => result.outcome == verdict.score().outcome()
  }

  SavedGame {
    id: game.id(),
    orders: game.samples.map(sample => Order {
      braider: sample.braider,
      setting: sample.braid.setting,
    }),
    markings: game.markings,
    lens,
    outcome: game.verdict.map(verdict => verdict.score().outcome()),
  }
}

spec fn has_ordered(game: Game, orders: [Order]) -> Bool {
  game.samples.size == orders.size and every at, sample in game.samples {
    sample.braider == orders[at].braider and sample.braid.setting == orders[at].setting
  }
}

pub spec fn lens_fits(lens: Lens, game: Game) -> Bool {
  every index, flags in lens.measured { flags.size == game.braid(index).crossings.size }
}

// A game that's opened gets no more samples than its level allows, whatever was saved.
pub fn SavedGame.is_practice(self) -> Bool {
  orders = @orders[..min(@orders.size, @id.level.sample_budget)]
  not has_two_students(orders.map(order => order.braider))
}

// Saved text can be edited, so whatever doesn't fit the challenge is left out.
pub fn SavedGame.replay(self) -> (Game, Lens) {
  claim result.0.id() == @id and lens_fits(result.1, result.0)
  claim has_ordered(result.0, @orders[..min(@orders.size, @id.level.sample_budget)])
  claim if result.0.fits(@markings) { result.0.markings == @markings }
  claim if lens_fits(@lens, result.0) { result.1 == @lens }
  claim result.0.is_practice() == @is_practice()
  claim result.0.is_over()
    == (@outcome is not none
      and every marking in result.0.markings { marking.answer() is not none })

  var game = Game(@id)
  for done, order in @orders {
    invariant has_ordered(game, @orders[..min(done, @id.level.sample_budget)])

    game.order(order.braider, order.setting)
  }

  game.mark(@markings)
  if @outcome is not none { game.hand_in() }

  sizes = game.braids().map(braid => braid.crossings.size)
  lens = if @lens.measured.map(flags => flags.size) == sizes { @lens } else { Lens(game.braids()) }
  (game, lens)
}

// Every game comes back just as it was, with the same samples, marks and verdict.
pub proof fn comes_back(game: Game, lens: Lens) {
  require lens_fits(lens, game)
  claim if SavedGame(game, lens) returns saved and saved.replay() returns again {
    identical(again.0, game) and again.1 == lens
  }
}
