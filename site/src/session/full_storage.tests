// Playing on while the browser has no room, and saving once it has.
import json
import random
import test_tabs { BrowserTab, css, wait }
import ../helpers/any_game { open_game, position, press_all, title }
import ../helpers/saves { game_text, open_saved, save_unheard, saved_text }
import ../helpers/seniors_77 { finish_zuris_game, zuris_link }
import ../rules/notebook { Notebook }
import ../rules/salvage { read_notebook }
import ../rules/tally { tally_of }

with test_tabs

const seniors_5 = "/?challenge=5&class=seniors"
const unsaved_warning = "Your changes couldn't be saved on this device."

test "a saved game goes on when the storage fills up" {
  tab = open_saved([game_text(4821, "null")])
  tab.set_storage_full(true)
  tab.click("Ask Noor")
  tab.click("Ask Zuri")
  tab.press("right")
  expect tab.is_visible("0 of 5 left") and position(tab) == "Braid 3, crossing 12 of 56"
  tab.set_storage_full(false)
  tab.press("right")
  tab.reload()
  expect tab.is_visible("0 of 5 left") and position(tab) == "Braid 3, crossing 13 of 56"
}

// Opens Zuri's game, asks Noor while the storage is full, and then makes room.
fn open_with_unsaved_order() -> BrowserTab {
  tab = open_game(address: zuris_link())
  tab.set_storage_full(true)
  tab.click("Ask Noor")
  expect tab.has_text(css("body"), unsaved_warning)
  tab.set_storage_full(false)
  tab
}

test "after a failed save and another tab's save, the next move saves both tabs' games" {
  set_time_limit(2m)
  (dismisses, plays_on) = (each(true, false), each(false, true))
  tab = open_with_unsaved_order()
  if dismisses { tab.click("Dismiss") }
  other = open_game(address: seniors_5)
  other.press("right")
  left_at = position(other)
  other.close()

  finish_zuris_game(tab)
  expect not tab.has_text(css("body"), unsaved_warning)
  if plays_on {
    tab.click("Another hairstyle")
    for name in ["Amara", "Noor"] { tab.click("Ask {name}") }
    tab.reload()
    expect tab.is_visible("3 of 5 left")
  }

  tab.visit(seniors_77.address)
  expect tab.texts(css(".result b")) == ["41", "82"] and tab.count(css(".noor .sample")) == 2
  expect tab.texts(css(".tally")) == ["Your recent games: 0 won, 0 drawn, 1 lost."]
  tab.visit(seniors_5)
  expect position(tab) == left_at and left_at.starts_with("Braid 1, crossing 4 of")
}

test "an order that couldn't be saved gives way to another tab's in the same challenge" {
  tab = open_with_unsaved_order()
  open_game(address: seniors_77.address).click("Ask Zuri")
  wait(100ms)
  for is_reloaded in [false, true] {
    if is_reloaded { tab.reload() }
    expect tab.is_visible("1 of 5 left")
    expect ["amara", "noor", "zuri"].map(name => tab.count(css(".{name} .sample"))) == [1, 1, 2]
  }
}

test "a tab that missed a save while its own had failed keeps it, and gives way in its challenge" {
  number = each(4821, 4822)
  tab = open_saved([game_text(4821, "null")])
  tab.set_storage_full(true)
  tab.click("Ask Noor")
  tab.set_storage_full(false)
  others: List<Text> = if number == 4821 { [] } else { [game_text(4821, "null")] }
  save_unheard(tab, others + [game_text(number, `"lost"`)])
  press_all(tab, "right right")
  tab.reload()
  if number == 4821 {
    expect tab.texts(css(".result b")) == ["39", "86"]
    expect position(tab) == "Braid 3, crossing 12 of 56"
  } else {
    expect tab.is_visible("1 of 5 left") and position(tab) == "Braid 3, crossing 13 of 56"
    expect tally_of(json.decode<Notebook>(saved_text(tab)), :lost) == 1
  }
}

test "the warning comes again when the storage fills again" {
  tab = open_with_unsaved_order()
  tab.click("Dismiss")
  open_game(address: seniors_5).press("right")
  tab.press("right")
  expect not tab.has_text(css("body"), unsaved_warning)
  tab.set_storage_full(true)
  tab.click("Ask Zuri")
  expect tab.has_text(css("body"), unsaved_warning)
}

// How far a game has got, by the two moves that the next test makes.
data Reached { samples: Int = 0, crossing: Int = 2 }

// What the browser should hold, and what each tab should still have to save, by challenge.
data Saves { stored: Map<Text, Reached> = Map(), unsaved: List<Map<Text, Reached>> }

fn Saves.seen_by(self, tab: Int, game: Str) -> Reached {
  @unsaved[tab].get(game) else @stored.get(game) else Reached {}
}

// Another tab's game of a challenge wins over one that couldn't be saved.
fn Saves.save_all(edit self, tab: Int) {
  for game, reached in copy @unsaved[tab] {
    @stored[game] = reached
    for edit waiting in @unsaved { _ = waiting.swap_remove(game) }
  }
}

fn stored_games(tab: BrowserTab) -> Map<Text, Reached> {
  Map.of(
    read_notebook(tab.stored(:local, "notebook") else "").games,
    it => (it.id.label(), Reached { samples: it.orders.size, crossing: it.lens.crossing }),
  )
}

// Each tab goes back and forth between two challenges. Two of the tabs have one in common.
test "however tabs take turns and the storage fills, a move with room saves all that its tab has" {
  set_time_limit(5m)
  var rng = random.new(each(1, 2, 3)), is_full = false, is_back = [false; 3]
  var saves = Saves { unsaved: List.filled(3, Map<Text, Reached>()) }
  tabs =
    [seniors_77.address, seniors_77.address, seniors_5].map(address => open_game(address: address))
  for tab in tabs {
    for button in ["New challenge", "Seniors"] { tab.click(button) }
  }

  for _ in 0..45 {
    at = rng.below(3)
    if rng.chance(0.3) {
      is_full = not is_full
      for tab in tabs { tab.set_storage_full(is_full) }
    }

    if rng.chance(if is_back[at] { 0.2 } else { 0.7 }) {
      if is_back[at] { tabs[at].forward() } else { tabs[at].back() }
      is_back[at] = not is_back[at]
    }

    game = title(tabs[at])
    var reached = saves.seen_by(at, game)
    if reached.samples < 5 and rng.chance(0.3) {
      tabs[at].press_in("Ask {["Amara", "Noor", "Zuri"][reached.samples % 3]}", "enter")
      reached.samples += 1
    } else {
      tabs[at].press("right")
      reached.crossing += 1
    }

    saves.unsaved[at][game] = reached
    if not is_full { saves.save_all(at) }
    wait(200ms)
    expect stored_games(tabs[at]) == saves.stored
    for index, tab in tabs {
      seen = saves.seen_by(index, title(tab))
      expect tab.texts(css(".budget")) == ["{5 - seen.samples} of 5 left"]
      expect position(tab).starts_with("Braid 1, crossing {seen.crossing + 1} of")
    }
  }
}
