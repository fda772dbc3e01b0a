// The player's recent games, as they're saved. A saved game has the player's moves and
// not the challenge, so it's brought back by playing those moves again.
import json { Json }
import ./braid { Braider, Setting }
import ./challenge { BraidIndex, ChallengeId }
import ./game { Game, Markings, Outcome, has_two_students }
import ./lens { Lens }
import ./marking { Stretch }

pub const most_games = 50

pub data Order { braider: Braider, setting: Setting }
Order is Json

// `outcome` is none until the answer has been handed in. A practice game has one too.
pub data SavedGame {
  id: ChallengeId,
  orders: List<Order>,
  markings: Markings,
  lens: Lens,
  outcome: Outcome?,
}

SavedGame is Json

// A saved text that couldn't all be read, and how many games were lost with it.
pub data Damage { text: Text, lost: Int }

// The game that was played last is at the end.
pub data Notebook { games: List<SavedGame> = [], damage: Damage? = none }

Notebook is Json {
  skip damage
  games as "pages"
}

pub fn SavedGame.new(game: Game, lens: Lens) -> SavedGame {
  claim match game.verdict {
    none => result.outcome is none
    some(verdict) => result.outcome == verdict.score().outcome()
  }

  SavedGame {
    id: game.id(),
    orders: game.samples.map(sample => Order {
      braider: sample.braider,
      setting: sample.braid.setting,
    }),
    markings: game.markings,
    lens,
    outcome: game.verdict.map(verdict => verdict.score().outcome()),
  }
}

spec fn has_ordered(game: Game, orders: [Order]) -> Bool {
  game.samples.size == orders.size and every at, sample in game.samples {
    sample.braider == orders[at].braider and sample.braid.setting == orders[at].setting
  }
}

pub spec fn lens_fits(lens: Lens, game: Game) -> Bool {
  every index, flags in lens.measured { flags.size == game.braid(index).crossings.size }
}

// A game that's opened gets no more samples than its level allows, whatever was saved.
fn SavedGame.is_practice(self) -> Bool {
  orders = @orders[..min(@orders.size, @id.level.sample_budget)]
  not has_two_students(orders.map(order => order.braider))
}

// Saved text can be edited, so whatever doesn't fit the challenge is left out.
pub fn SavedGame.replay(self) -> (Game, Lens) {
  claim result.0.id() == @id and lens_fits(result.1, result.0)
  claim has_ordered(result.0, @orders[..min(@orders.size, @id.level.sample_budget)])
  claim if result.0.fits(@markings) { result.0.markings == @markings }
  claim if lens_fits(@lens, result.0) { result.1 == @lens }
  claim result.0.is_practice() == @is_practice()
  claim result.0.is_over()
    == (@outcome is not none
      and every marking in result.0.markings { marking.answer() is not none })

  var game = Game(@id)
  for done, order in @orders {
    invariant has_ordered(game, @orders[..min(done, @id.level.sample_budget)])

    game.order(order.braider, order.setting)
  }

  game.mark(@markings)
  if @outcome is not none { game.hand_in() }

  sizes = game.braids().map(braid => braid.crossings.size)
  lens = if @lens.measured.map(flags => flags.size) == sizes { @lens } else { Lens(game.braids()) }
  (game, lens)
}

// Every game comes back just as it was, with the same samples, marks and verdict.
pub proof fn comes_back(game: Game, lens: Lens) {
  require lens_fits(lens, game)
  claim if SavedGame(game, lens) returns saved and saved.replay() returns again {
    identical(again.0, game) and again.1 == lens
  }
}

pub fn Notebook.game_for(self, id: ChallengeId) -> SavedGame? {
  claim (result is none) == every game in @games { game.id != id }
  claim if result is some(game) { game.id == id and @games.has(game) }

  @games.first_where(game => game.id == id)
}

pub fn Notebook.write(edit self, take game: SavedGame) {
  claim @game_for(game.id) == game and @games.count(other => other.id == game.id) == 1

  // Only the oldest of the other games are lost, and only to make room.
  spec others = old @games.filter(other => other.id != game.id)
  claim @games == others[max(others.size - 49, 0)..] + [game]

  @games.retain(other => other.id != game.id)
  @games.push(game)
  if @games.size > most_games { @games.remove_range(0, @games.size - most_games) }
}

// The browser held `before`, and other tabs have since made that `now`. This takes up their games,
// and keeps its own unsaved one of any challenge that they've left alone.
pub fn Notebook.take_up(edit self, before: Notebook, now: Notebook) {
  // No game that another tab has saved gives way to one of this tab's.
  claim every game in @games {
    now.games.has(game)
      or now.game_for(game.id) is none
      or now.game_for(game.id) == before.game_for(game.id)
  }

  unsaved = @games.filter(game => not before.games.has(game) and not now.has_news(before, game.id))
  self = now
  for game in unsaved { @write(game) }
}

fn Notebook.has_news(self, before: Notebook, id: ChallengeId) -> Bool {
  @game_for(id) is some(game) and before.game_for(id) != game
}

// The worst that a game from a link would write over, if it took the place of its challenge's saved
// one. Progress is marks and measurements.
pub type Loss = nothing | progress | samples | verdict

fn Notebook.loss_from(self, carried: SavedGame) -> Loss {
  saved = @game_for(carried.id) else return :nothing
  if saved.outcome is not none { return :verdict }
  if saved.orders != carried.orders[..min(saved.orders.size, carried.orders.size)] {
    return :samples
  }

  if carried.has_progress_of(saved) { :nothing } else { :progress }
}

// There's no telling which of two different sets of marks is the later, so only a braid with none
// gives way.
fn SavedGame.has_progress_of(self, other: SavedGame) -> Bool {
  for index, marking in other.markings {
    if marking != @markings[index] and marking.stretches != [Stretch { start: 0 }] { return false }
    for at, was_measured in other.lens.measured[index] {
      if was_measured and @lens.measured[index].get(at) != true { return false }
    }
  }

  true
}

spec fn loses_no_progress(saved: SavedGame, carried: SavedGame) -> Bool {
  every index: BraidIndex {
    marking = saved.markings[index]
    (marking == carried.markings[index] or marking.stretches == [Stretch { start: 0 }])
      and every at, was_measured in saved.lens.measured[index] {
        if was_measured { carried.lens.measured[index].get(at) == true }
      }
  }
}

// Saves a game from a link, unless that would lose a verdict, a sample, or progress that may not be
// lost. Returns the loss that stopped it, or `nothing`.
pub fn Notebook.take_in(edit self, take carried: SavedGame, may_lose_progress: Bool) -> Loss {
  spec saved = old @game_for(carried.id)
  claim if result == :nothing {
    @game_for(carried.id) == carried
  } else {
    identical(self, old self)
  }

  claim match saved {
    none => result == :nothing
    some(game) if game.outcome is not none => result == :verdict
    some(game) if not game.orders.is_prefix_of(carried.orders) => result == :samples
    some(game) => result
      == if may_lose_progress or loses_no_progress(game, carried) { :nothing } else { :progress }
  }

  // Whatever the player has answered, a game that's still saved has every sample that it had.
  claim every after in @games {
    if not (old @games).has(after) and (old self).game_for(after.id) is some(before) {
      before.orders.is_prefix_of(after.orders)
    }
  }

  spec others = old @games.filter(other => other.id != carried.id)
  claim if result == :nothing { @games == others[max(others.size - 49, 0)..] + [carried] }

  loss = @loss_from(carried)
  if loss is :verdict | :samples or (loss == :progress and not may_lose_progress) { return loss }
  @write(carried)
  :nothing
}

spec fn has_seen_two_students(game: SavedGame) -> Bool {
  orders = game.orders[..min(game.orders.size, game.id.level.sample_budget)]
  any one in orders {
    any other in orders { one.braider != other.braider }
  }
}

pub fn Notebook.tally(self, outcome: Outcome) -> Size {
  claim result == @games.count(game => game.outcome == outcome and has_seen_two_students(game))

  @games.count(game => game.outcome == outcome and not game.is_practice())
}
