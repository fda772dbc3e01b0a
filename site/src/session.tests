import json
import random
import test_tabs { BrowserTab, css, wait }
import ./helpers/any_game {
  is_sure, legend, notices, open_game, point_at_crossing, position, press_all, progress, put_lens,
  ribbon, stage, title, x_of, y_of,
}
import ./helpers/saves { notebook_of, open_saved, save_unheard, saved_page, saved_text }
import ./helpers/seniors_77 { finish_zuris_game, zuris_link }

with test_tabs

test "a reload keeps the samples, the marks and the lens" {
  tab = open_game()
  tab.click("Ask Noor")
  put_lens(tab, 1, 30)
  for key in ["a", "m", "z"] { tab.press(key) }
  figures = tab.texts(css("dd"))
  tab.reload()
  wait(100ms)
  expect tab.is_visible("5 of 6 left") and tab.texts(css("dd")) == figures
  expect position(tab) == "Braid 2, crossing 31 of 56" and ribbon(tab, 1, [5, 50]) == "AZ"
}

test "a sample that's ordered while the lens is held isn't given back by a reload" {
  tab = open_game()
  point_at_crossing(tab, 0, 20)
  tab.pointer_down()
  tab.press_in("Ask Noor", "enter")
  tab.reload()
  expect tab.texts(css(".budget")) == ["5 of 6 left"]
}

// The second tab knows only what the first has saved.
test "every move is saved at once, even in the middle of a drag" {
  set_time_limit(3m)
  (tab, watcher) = (open_game(), open_game())
  var rng = random.new(1), is_down = false
  for _ in 0..40 {
    match rng.below(6) {
      0 => tab.press(["m", "a", "z", "down", "up", "shift+left", "ctrl+z"][rng.below(7)])
      1 if tab.is_enabled("Ask Noor") => tab.press_in("Ask Noor", "enter")
      2 if is_down => {
        tab.pointer_up()
        is_down = false
      }
      else => {
        tab.point_at(stage(), x_of(tab, 0, rng.below(48)), y_of(tab, rng.below(3), 0.85))
        if not is_down { tab.pointer_down() }
        is_down = true
      }
    }

    wait(100ms)
    expect progress(watcher) == progress(tab)
  }
}

// These figures are what that version showed, so they don't come from today's code.
test "a game that the first version saved has the same samples, hairstyle and scores" {
  tab = open_saved([saved_page(4821, `"lost"`)])
  expect title(tab) == "Seniors, no. 4821" and position(tab) == "Braid 3, crossing 11 of 56"
  expect tab.texts(css(".here")) == ["219 g", "84.0%", "+1.6°", "Noor 98%"]
  expect tab.texts(css(".sample dd")) == [
    "180 g", "86.4%", "+5.4°",
    "209 g", "92.4%", "−0.9°",
    "198 g", "96.9%", "+2.4°",
  ]
  expect tab.texts(css(".scores tbody :is(th, td)")) == [
    "Braid 1", "5", "39", "48",
    "Braid 2", "9", "36", "40",
    "Braid 3", "25", "11", "56",
    "In all", "39", "86", "144",
  ]
}

test "a game that an earlier version saved as won with no samples is practice, with its scores" {
  markings = [56, 40, 48].map(
    size => `{"size": ` + "{size}" + `, "stretches": [{"start": 0, "braider": "noor"}]}`
  )
  measured = [56, 40, 48].map(size => List.filled(size, true))
  tab = open_saved([
    """
      \{"id": \{"number": 77, "level": "seniors"}, "orders": [], "markings": [{markings.join(",")}],
      "lens": \{"braid": 0, "crossing": 2, "measured": {measured}}, "outcome": "won"}
      """,
  ])
  expect tab.texts(css(".result :is(h2, b)")) == ["A practice game.", "57", "33"]
  expect tab.texts(css(".tally")) == ["Your recent games: 0 won, 0 drawn, 0 lost."]
}

// Seniors no. 77 with a sample from everyone, as it was saved before a stretch could be sure. The
// marks and the figures in these tests are that version's own.
fn saved_before_sureness(rest: Str, lens: Str, measured: [List<Bool>], outcome: Str) -> Text {
  """
    \{"id": \{"number": 77, "level": "seniors"},
    "orders": [
      \{"braider": "amara", "setting": \{"speed": "quick", "thickness": "fine"}},
      \{"braider": "noor", "setting": \{"speed": "quick", "thickness": "fine"}},
      \{"braider": "zuri", "setting": \{"speed": "quick", "thickness": "fine"}}],
    "markings": [
      \{"size": 56, "stretches": [\{"start": 0{rest}}]},
      \{"size": 40, "stretches": [\{"start": 0, "braider": "zuri"}, \{"start": 8{rest}}]},
      \{"size": 48, "stretches": [\{"start": 0{rest}}]}],
    "lens": \{{lens}, "measured": {measured}}{outcome}}
    """
}

test "a game that was saved before sureness opens whole, with nothing sure" {
  measured = [List.filled_by(56, at => at < 5), List.filled(40, true), List.filled(48, false)]
  tab = open_saved([saved_before_sureness("", `"braid": 1, "crossing": 7`, measured, "")])
  expect notices(tab).is_empty() and tab.is_visible("2 of 5 left")
  expect tab.is_visible("Who did 1–8?") and tab.texts(css(".name[aria-pressed=true]")) == ["Zuri"]
  expect not is_sure(tab) and legend(tab)[2] == "Zuri 198 g, 100.9%, −1.4° on 8 crossings"
  tab.press("s")
  tab.reload()
  expect notices(tab).is_empty() and is_sure(tab)
}

test "one that was finished keeps its scores and its place in the tally, and has no lesson" {
  measured = [56, 40, 48].map(size => List.filled(size, true))
  tab = open_saved([
    saved_before_sureness(
      `, "braider": "amara"`,
      `"braid": 2, "crossing": 10`,
      measured,
      `, "outcome": "lost"`,
    ),
  ])
  expect notices(tab).is_empty() and tab.texts(css(".result b")) == ["41", "81"]
  expect tab.texts(css(".tally")) == ["Your recent games: 0 won, 0 drawn, 1 lost."]
  expect not tab.screen().contains("sure of")
}

test "two tabs on one challenge share what's sure, and the lines that it gives" {
  (left, right) = (open_game(address: seniors_77.address), open_game(address: seniors_77.address))
  press_all(left, "n s")
  wait(100ms)
  expect is_sure(right) and legend(right)[1] == "Noor 197 g, 97.3%, −2.2° on 5 crossings"
  right.press("s")
  wait(100ms)
  expect not is_sure(left) and legend(left)[1] == "Noor no evidence"
}

test "two tabs on one challenge share its samples, and leave a third's alone" {
  set_time_limit(2m)
  (left, right) = (open_game(), open_game())
  other = open_game(address: "/?challenge=9&class=seniors")
  left.click("Ask Noor")
  other.click("Ask Amara")
  wait(100ms)
  right.click("Ask Zuri")
  wait(100ms)
  expect left.is_visible("4 of 6 left") and right.is_visible("4 of 6 left")
  other.reload()
  expect other.is_visible("4 of 5 left")
}

test "a tab that missed the verdict can't undo it" {
  tab = open_saved([saved_page(4821, "null")])
  save_unheard(tab, [saved_page(4821, `"lost"`)])
  tab.press("a")
  expect tab.texts(css(".result b")) == ["39", "86"]
  tab.reload()
  expect tab.texts(css(".result b")) == ["39", "86"]
}

test "a tab that missed some orders can't get those samples back" {
  tab = open_game(address: "/?challenge=4821&class=seniors")
  save_unheard(tab, [saved_page(4821, "null")])
  tab.press("right")
  tab.reload()
  expect tab.is_visible("2 of 5 left")
}

test "a tab that missed another challenge's save keeps both that and its own move" {
  tab = open_saved([saved_page(4821, "null")])
  save_unheard(tab, [saved_page(4821, "null"), saved_page(4822, `"won"`)])
  tab.click("Hand in my answer")
  tab.reload()
  expect tab.texts(css(".tally")) == ["Your recent games: 1 won, 0 drawn, 1 lost."]
}

test "a saved game goes on when the storage fills up" {
  tab = open_saved([saved_page(4821, "null")])
  tab.set_storage_full(true)
  tab.click("Ask Noor")
  tab.click("Ask Zuri")
  tab.press("right")
  expect tab.is_visible("0 of 5 left") and position(tab) == "Braid 3, crossing 12 of 56"
  tab.set_storage_full(false)
  tab.press("right")
  tab.reload()
  expect tab.is_visible("0 of 5 left") and position(tab) == "Braid 3, crossing 13 of 56"
}

test "saved marks that are out of order, or a lens that's off its braid, aren't opened" {
  (good, bad) = each((`"start": 9`, `"start": 0`), (`"crossing": 10`, `"crossing": 56`))
  tab = open_saved([saved_page(4821, "null").replace(good, bad)])
  expect title(tab) == "Beginners, no. 1" and tab.is_visible("6 of 6 left")
}

test "the game can be played when what's saved is damaged, or nothing can be saved" {
  tab = open_game()
  tab.store(:local, "notebook", `{"pages":[{"id":3}]}`)
  tab.reload()
  tab.set_storage_full(true)
  tab.click("Ask Noor")
  tab.click("Ask Zuri")
  expect tab.is_visible("4 of 6 left")
}

test "one damaged saved game is left out, and the player is told until the next save" {
  tab = open_game(address: seniors_77.address)
  tab.click("Ask Noor")
  tab.visit("/?challenge=1&class=beginners")
  tab.click("Ask Zuri")
  damaged = saved_text(tab).replace("zuri", "zora")
  tab.store(:local, "notebook", damaged, is_heard: false)
  tab.visit(seniors_77.address)
  expect tab.texts(css(".budget")) == ["4 of 5 left"]
  expect notices(tab) == ["One saved game couldn't be read, and was left out."]
  tab.press("right")
  tab.reload()
  expect tab.texts(css(".budget")) == ["4 of 5 left"] and notices(tab).is_empty()
  expect tab.stored(:local, "notebook.unread") == damaged
  tab.visit("/?challenge=1&class=beginners")
  expect tab.texts(css(".budget")) == ["6 of 6 left"]
}

// Each pair is a part of a saved game, and what it's damaged to. The last four also break the JSON.
const damages: List<(Text, Text)> = [
  ("zuri", "zora"),
  (`"start": 9`, `"start": 0`),
  (`"crossing": 10`, `"crossing": 56`),
  (`"lens"`, `"lent"`),
  (`"seniors"`, `"seniors`),
  (`"seniors"}`, `"seniors"`),
  (`"seniors"}`, `"seniors"}}`),
  (`{"id"`, `"id`),
]

test "whichever games are damaged, and however, the rest are kept in their order" {
  set_time_limit(3m)
  var rng = random.new(1)
  tab = open_game()
  for _ in 0..20 {
    numbers = rng.sample([11, 12, 13, 14, 15], rng.between(2, 5))
    spoiled = rng.sample(numbers, rng.between(1, numbers.size - 1))
    kept = numbers.filter(number => not spoiled.has(number))
    text = notebook_of(numbers.map(number => {
      (good, bad) = damages[rng.below(damages.size)]
      whole = saved_page(number, "null")
      if spoiled.has(number) { whole.replace(good, bad) } else { whole }
    }))

    tab.store(:local, "notebook", text, is_heard: false)
    tab.visit("/")
    expect title(tab) == "Seniors, no. {kept[kept.size - 1]}"
    expect tab.texts(css(".budget")) == ["2 of 5 left"]
    expect notices(tab)
      == if spoiled.size == 1 {
        ["One saved game couldn't be read, and was left out."]
      } else {
        ["{spoiled.size} saved games couldn't be read, and were left out."]
      }

    tab.press("right")
    expect json.decode<Notebook>(saved_text(tab)).pages.map(it => Int(it.id.number)) == kept
    expect tab.stored(:local, "notebook.unread") == text
  }
}

test "the page says so when nothing that's saved can be read" {
  text = each("", "braids", `{"pages": 3}`, `{"pages":[{"id":3}]}`)
  tab = open_game()
  tab.store(:local, "notebook", text, is_heard: false)
  tab.reload()
  expect notices(tab) == ["None of your saved games could be read."]
  tab.press("right")
  tab.reload()
  expect notices(tab).is_empty() and tab.stored(:local, "notebook.unread") == text
}

test "damage that's done while the page is open loses no other game, heard or not" {
  is_heard = each(true, false)
  tab = open_saved([saved_page(4821, `"lost"`)])
  pages = [saved_page(11, `"won"`), "3", saved_page(4821, `"lost"`)]
  tab.store(:local, "notebook", notebook_of(pages), is_heard: is_heard)
  tab.press("right")
  expect notices(tab) == ["One saved game couldn't be read, and was left out."]
  tab.reload()
  expect tab.texts(css(".tally")) == ["Your recent games: 1 won, 0 drawn, 1 lost."]
  expect position(tab) == "Braid 3, crossing 12 of 56"
}

test "the games beside a damaged one are kept though the storage is full for a while" {
  pages = [saved_page(11, `"won"`), "3", saved_page(4821, "null")]
  tab = open_saved(pages)
  tab.set_storage_full(true)
  tab.click("Ask Noor")
  tab.click("Hand in my answer")
  expect tab.texts(css(".tally")) == ["Your recent games: 1 won, 0 drawn, 1 lost."]
  tab.set_storage_full(false)
  tab.press("right")
  tab.reload()
  expect tab.texts(css(".tally")) == ["Your recent games: 1 won, 0 drawn, 1 lost."]
  expect tab.stored(:local, "notebook.unread") == notebook_of(pages)
}

const seniors_5 = "/?challenge=5&class=seniors"
const unsaved_warning = "Your changes couldn't be saved on this device."

// Opens Zuri's game, asks Noor while the storage is full, and then makes room.
fn open_with_unsaved_order() -> BrowserTab {
  tab = open_game(address: zuris_link())
  tab.set_storage_full(true)
  tab.click("Ask Noor")
  expect tab.has_text(css("body"), unsaved_warning)
  tab.set_storage_full(false)
  tab
}

test "after a failed save and another tab's save, the next move saves both tabs' games" {
  set_time_limit(2m)
  (dismisses, plays_on) = (each(true, false), each(false, true))
  tab = open_with_unsaved_order()
  if dismisses { tab.click("Dismiss") }
  other = open_game(address: seniors_5)
  other.press("right")
  left_at = position(other)
  other.close()

  finish_zuris_game(tab)
  expect not tab.has_text(css("body"), unsaved_warning)
  if plays_on {
    tab.click("Another hairstyle")
    for name in ["Amara", "Noor"] { tab.click("Ask {name}") }
    tab.reload()
    expect tab.is_visible("3 of 5 left")
  }

  tab.visit(seniors_77.address)
  expect tab.texts(css(".result b")) == ["41", "82"] and tab.count(css(".noor .sample")) == 2
  expect tab.texts(css(".tally")) == ["Your recent games: 0 won, 0 drawn, 1 lost."]
  tab.visit(seniors_5)
  expect position(tab) == left_at and left_at.starts_with("Braid 1, crossing 4 of")
}

test "a tab that missed a save while its own had failed keeps it, and gives way in its challenge" {
  number = each(4821, 4822)
  tab = open_saved([saved_page(4821, "null")])
  tab.set_storage_full(true)
  tab.click("Ask Noor")
  tab.set_storage_full(false)
  others: List<Text> = if number == 4821 { [] } else { [saved_page(4821, "null")] }
  save_unheard(tab, others + [saved_page(number, `"lost"`)])
  press_all(tab, "right right")
  tab.reload()
  if number == 4821 {
    expect tab.texts(css(".result b")) == ["39", "86"]
    expect position(tab) == "Braid 3, crossing 12 of 56"
  } else {
    expect tab.is_visible("1 of 5 left") and position(tab) == "Braid 3, crossing 13 of 56"
    expect json.decode<Notebook>(saved_text(tab)).tally(:lost) == 1
  }
}

test "the warning comes again when the storage fills again" {
  tab = open_with_unsaved_order()
  tab.click("Dismiss")
  open_game(address: seniors_5).press("right")
  tab.press("right")
  expect not tab.has_text(css("body"), unsaved_warning)
  tab.set_storage_full(true)
  tab.click("Ask Zuri")
  expect tab.has_text(css("body"), unsaved_warning)
}

// How far a game has got, by the two moves that the next test makes.
data Reached { samples: Int = 0, crossing: Int = 2 }

// What the browser should hold, and what each tab should still have to save, by challenge.
data Saves { stored: Map<Text, Reached> = Map(), unsaved: List<Map<Text, Reached>> }

fn Saves.seen_by(self, tab: Int, game: Str) -> Reached {
  @unsaved[tab].get(game) else @stored.get(game) else Reached {}
}

// Another tab's game of a challenge wins over one that couldn't be saved.
fn Saves.save_all(edit self, tab: Int) {
  for game, reached in copy @unsaved[tab] {
    @stored[game] = reached
    for edit waiting in @unsaved { _ = waiting.swap_remove(game) }
  }
}

fn stored_games(tab: BrowserTab) -> Map<Text, Reached> {
  Map.of(
    read_notebook(tab.stored(:local, "notebook") else "").pages,
    it => (it.id.label(), Reached { samples: it.orders.size, crossing: it.lens.crossing }),
  )
}

// Each tab goes back and forth between two challenges. Two of the tabs have one in common.
test "however tabs take turns and the storage fills, a move with room saves all that its tab has" {
  set_time_limit(5m)
  var rng = random.new(each(1, 2, 3)), is_full = false, is_back = [false; 3]
  var saves = Saves { unsaved: List.filled(3, Map<Text, Reached>()) }
  tabs =
    [seniors_77.address, seniors_77.address, seniors_5].map(address => open_game(address: address))
  for tab in tabs {
    for button in ["New challenge", "Seniors"] { tab.click(button) }
  }

  for _ in 0..45 {
    at = rng.below(3)
    if rng.chance(0.3) {
      is_full = not is_full
      for tab in tabs { tab.set_storage_full(is_full) }
    }

    if rng.chance(if is_back[at] { 0.2 } else { 0.7 }) {
      if is_back[at] { tabs[at].forward() } else { tabs[at].back() }
      is_back[at] = not is_back[at]
    }

    game = title(tabs[at])
    var reached = saves.seen_by(at, game)
    if reached.samples < 5 and rng.chance(0.3) {
      tabs[at].press_in("Ask {["Amara", "Noor", "Zuri"][reached.samples % 3]}", "enter")
      reached.samples += 1
    } else {
      tabs[at].press("right")
      reached.crossing += 1
    }

    saves.unsaved[at][game] = reached
    if not is_full { saves.save_all(at) }
    wait(200ms)
    expect stored_games(tabs[at]) == saves.stored
    for index, tab in tabs {
      seen = saves.seen_by(index, title(tab))
      expect tab.texts(css(".budget")) == ["{5 - seen.samples} of 5 left"]
      expect position(tab).starts_with("Braid 1, crossing {seen.crossing + 1} of")
    }
  }
}
