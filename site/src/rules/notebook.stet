// The player's recent games, as they're saved. A page of the notebook has the player's moves and
// not the challenge, so a game is brought back by playing those moves again.
import json { Json }
import ./braid { Braider, Setting }
import ./challenge { ChallengeId }
import ./game { Game, Markings, Outcome }
import ./lens { Lens }

pub const most_pages = 50

pub data Order { braider: Braider, setting: Setting }
Order is Json

// `outcome` is none until the answer has been handed in.
pub data Page {
  id: ChallengeId,
  orders: List<Order>,
  markings: Markings,
  lens: Lens,
  outcome: Outcome?,
}

Page is Json

// The game that was played last is at the end.
pub data Notebook { pages: List<Page> = [] }
Notebook is Json

pub fn Page.new(game: Game, lens: Lens) -> Page {
  Page {
    id: game.id(),
    orders: game.samples.map(sample => Order {
      braider: sample.braider,
      setting: sample.braid.setting,
    }),
    markings: game.markings,
    lens,
    outcome: game.verdict.map(verdict => verdict.score().outcome()),
  }
}

// Saved text can be edited, so whatever doesn't fit the challenge is left out.
pub fn Page.replay(self) -> (Game, Lens) {
  var game = Game(@id)
  for order in @orders { game.order(order.braider, order.setting) }
  game.mark(@markings)
  if @outcome is not none { game.hand_in() }

  sizes = game.braids().map(braid => braid.crossings.size)
  lens = if @lens.measured.map(flags => flags.size) == sizes { @lens } else { Lens(game.braids()) }
  (game, lens)
}

pub fn Notebook.page_for(self, id: ChallengeId) -> Page? {
  @pages.first_where(page => page.id == id)
}

pub fn Notebook.write(edit self, take page: Page) {
  @pages.retain(other => other.id != page.id)
  @pages.push(page)
  if @pages.size > most_pages { @pages.remove_range(0, @pages.size - most_pages) }
}

pub fn Notebook.tally(self, outcome: Outcome) -> Size {
  @pages.count(page => page.outcome == outcome)
}
