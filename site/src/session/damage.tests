// Saved text that can't all be read.
import json
import random
import test_tabs { css, wait }
import ../helpers/any_game { link_notice, notices, open_game, position, question, title }
import ../helpers/saves { game_text, notebook_of, open_saved, saved_text }
import ../helpers/seniors_77 { zuris_link }
import ../rules/notebook { Notebook }

with test_tabs

test "saved marks that are out of order, or a lens that's off its braid, aren't opened" {
  (good, bad) = each((`"start": 9`, `"start": 0`), (`"crossing": 10`, `"crossing": 56`))
  tab = open_saved([game_text(4821, "null").replace(good, bad)])
  expect title(tab) == "Beginners, no. 1" and tab.is_visible("6 of 6 left")
}

test "a game whose marks don't fit its braids opens without them, and with no notice" {
  tab = open_game(address: zuris_link())
  tab.store(:local, "notebook", saved_text(tab).replace(`"size":56`, `"size":57`), is_heard: false)
  tab.reload()
  expect notices(tab).is_empty() and tab.is_visible("2 of 5 left")
  expect position(tab) == "Braid 2, crossing 8 of 40" and question(tab) == "Who did 1–40?"
  expect tab.count(css(".name[aria-pressed=true]")) == 0
}

test "the game can be played when what's saved is damaged, or nothing can be saved" {
  tab = open_game()
  tab.store(:local, "notebook", `{"pages":[{"id":3}]}`)
  tab.reload()
  tab.set_storage_full(true)
  tab.click("Ask Noor")
  tab.click("Ask Zuri")
  expect tab.is_visible("4 of 6 left")
}

test "one damaged saved game is left out, and the player is told until the next save" {
  tab = open_game(address: seniors_77.address)
  tab.click("Ask Noor")
  tab.visit("/?challenge=1&class=beginners")
  tab.click("Ask Zuri")
  damaged = saved_text(tab).replace("zuri", "zora")
  tab.store(:local, "notebook", damaged, is_heard: false)
  tab.visit(seniors_77.address)
  expect tab.texts(css(".budget")) == ["4 of 5 left"]
  expect notices(tab) == ["One saved game couldn't be read, and was left out."]
  tab.press("right")
  tab.reload()
  expect tab.texts(css(".budget")) == ["4 of 5 left"] and notices(tab).is_empty()
  expect tab.stored(:local, "notebook.unread") == damaged
  tab.visit("/?challenge=1&class=beginners")
  expect tab.texts(css(".budget")) == ["6 of 6 left"]
}

// Each pair is a part of a saved game, and what it's damaged to. The last four also break the JSON.
const damages: List<(Text, Text)> = [
  ("zuri", "zora"),
  (`"start": 9`, `"start": 0`),
  (`"crossing": 10`, `"crossing": 56`),
  (`"lens"`, `"lent"`),
  (`"seniors"`, `"seniors`),
  (`"seniors"}`, `"seniors"`),
  (`"seniors"}`, `"seniors"}}`),
  (`{"id"`, `"id`),
]

test "whichever games are damaged, and however, the rest are kept in their order" {
  set_time_limit(3m)
  var rng = random.new(1)
  tab = open_game()
  for _ in 0..20 {
    numbers = rng.sample([11, 12, 13, 14, 15], rng.between(2, 5))
    spoiled = rng.sample(numbers, rng.between(1, numbers.size - 1))
    kept = numbers.filter(number => not spoiled.has(number))
    text = notebook_of(numbers.map(number => {
      (good, bad) = damages[rng.below(damages.size)]
      whole = game_text(number, "null")
      if spoiled.has(number) { whole.replace(good, bad) } else { whole }
    }))

    tab.store(:local, "notebook", text, is_heard: false)
    tab.visit("/")
    expect title(tab) == "Seniors, no. {kept[kept.size - 1]}"
    expect tab.texts(css(".budget")) == ["2 of 5 left"]
    expect notices(tab)
      == if spoiled.size == 1 {
        ["One saved game couldn't be read, and was left out."]
      } else {
        ["{spoiled.size} saved games couldn't be read, and were left out."]
      }

    tab.press("right")
    expect json.decode<Notebook>(saved_text(tab)).games.map(it => Int(it.id.number)) == kept
    expect tab.stored(:local, "notebook.unread") == text
  }
}

test "the page says so when nothing that's saved can be read" {
  text = each("", "braids", `{"pages": 3}`, `{"pages":[{"id":3}]}`)
  tab = open_game()
  tab.store(:local, "notebook", text, is_heard: false)
  tab.reload()
  expect notices(tab) == ["None of your saved games could be read."]
  tab.press("right")
  tab.reload()
  expect notices(tab).is_empty() and tab.stored(:local, "notebook.unread") == text
}

test "damage is told of once as the page opens, beside any notice about the address" {
  damage = "One saved game couldn't be read, and was left out."
  (query, notice) = each(
    ("challenge=x", link_notice("Seniors, no. 11")),
    ("challenge=77&class=seniors&g=x", "That link's game couldn't be read."),
  )

  tab = open_game()
  tab.store(:local, "notebook", notebook_of([game_text(11, "null"), "3"]), is_heard: false)
  tab.visit("/?{query}")
  expect notices(tab) == [notice, damage]
  for button in ["New challenge", "Finalists"] { tab.click(button) }
  wait(1s)
  expect notices(tab) == [damage]
  tab.click("Dismiss")
  tab.back()
  wait(1s)
  expect notices(tab).is_empty()
}

test "damage that's done while the page is open loses no other game, heard or not" {
  is_heard = each(true, false)
  tab = open_saved([game_text(4821, `"lost"`)])
  games = [game_text(11, `"won"`), "3", game_text(4821, `"lost"`)]
  tab.store(:local, "notebook", notebook_of(games), is_heard: is_heard)
  tab.press("right")
  expect notices(tab) == ["One saved game couldn't be read, and was left out."]
  tab.reload()
  expect tab.texts(css(".tally")) == ["Your recent games: 1 won, 0 drawn, 1 lost."]
  expect position(tab) == "Braid 3, crossing 12 of 56"
}

test "the games beside a damaged one are kept though the storage is full for a while" {
  games = [game_text(11, `"won"`), "3", game_text(4821, "null")]
  tab = open_saved(games)
  tab.set_storage_full(true)
  tab.click("Ask Noor")
  tab.click("Hand in my answer")
  expect tab.texts(css(".tally")) == ["Your recent games: 1 won, 0 drawn, 1 lost."]
  tab.set_storage_full(false)
  tab.press("right")
  tab.reload()
  expect tab.texts(css(".tally")) == ["Your recent games: 1 won, 0 drawn, 1 lost."]
  expect tab.stored(:local, "notebook.unread") == notebook_of(games)
}
