// Opening the game that a link carries. Copying one is in views/masthead.tests.
import json
import test_tabs { css, wait }
import ../helpers/any_game {
  copied_by, is_sure, link_notice, notices, open_game, press_all, progress, ribbon, title,
}
import ../helpers/saves { game_text, notebook_of, saved_text }
import ../helpers/seniors_77 {
  expect_zuris_game, finish_zuris_game, lengthen_zuris_stretch, zuris_link,
}
import ../rules/notebook { Notebook }

with test_tabs

const unread_notice = "That link's game couldn't be read."

const samples_notice =
  "You've ordered samples here that the link doesn't have, so its game wasn't opened."

const finished_notice =
  "You've already finished this hairstyle here, so that link's game wasn't opened."

test "a link's game is saved at once, and its address is then the plain one" {
  tab = open_game(address: zuris_link())
  expect_zuris_game(tab)
  expect tab.address() == seniors_77.address and notices(tab).is_empty()
  tab.visit("/")
  expect_zuris_game(tab)
}

test "a link's game is scored and counted like any other" {
  tab = open_game(address: zuris_link())
  lengthen_zuris_stretch(tab)
  finish_zuris_game(tab)
  expect tab.texts(css(".result b")) == ["39", "81"]
  expect tab.is_visible("You were sure of 10 crossings, and 8 were right.")
  expect tab.texts(css(".tally")) == ["Your recent games: 0 won, 0 drawn, 1 lost."]
}

test "neither a reload nor Back brings a link's game over again" {
  tab = open_game(address: zuris_link())
  tab.click("Ask Noor")
  tab.reload()
  expect tab.is_visible("1 of 5 left") and tab.count(css("dialog")) == 0
  tab.click("New challenge")
  tab.click("Finalists")
  tab.back()
  expect tab.is_visible("1 of 5 left") and tab.count(css("dialog")) == 0
}

test "a game part that's cut short or can't be read opens the plain challenge, and says so" {
  (_, some(part)) = zuris_link().cut_text("&g=") else panic("it has no game part")
  ending = each("={part[..part.size - 1]}", "={part[..part.size / 2]}", "=hello", "=%E9", "=", "")
  tab = open_game(address: "{seniors_77.address}&g{ending}")
  wait(30s)
  expect title(tab) == "Seniors, no. 77" and tab.is_visible("5 of 5 left")
  expect notices(tab) == [unread_notice] and tab.address() == seniors_77.address
  expect [0, 1, 2].map(braid => ribbon(tab, braid, [3, 20])) == ["??", "??", "??"]
  tab.press("down")
  expect tab.is_visible("Who did 1–40?")
}

test "such a link leaves the saved game alone, and its notice ends when another challenge opens" {
  tab = open_game(address: zuris_link())
  before = saved_text(tab)
  tab.visit("{seniors_77.address}&g=hello")
  expect_zuris_game(tab)
  expect notices(tab) == [unread_notice] and saved_text(tab) == before
  tab.click("New challenge")
  tab.click("Seniors")
  wait(1s)
  expect notices(tab).is_empty()
}

test "a game part brings nothing to another challenge, or to a link that names none" {
  (good, bad, notice) = each(
    ("challenge=77", "challenge=7", unread_notice),
    ("class=seniors", "class=senior", link_notice("Seniors, no. 77")),
    ("challenge=77&class=seniors&", "", link_notice("Seniors, no. 77")),
  )

  tab = open_game(address: seniors_77.address)
  tab.press("right")
  tab.visit(zuris_link().replace(good, bad))
  expect tab.is_visible("5 of 5 left") and notices(tab) == [notice]
}

test "a link that adds to the game here opens without a question, in every tab" {
  other = open_game(address: seniors_77.address)
  other.click("Ask Amara")
  other.press("m")
  other.click("Undo")
  tab = open_game(address: zuris_link())
  expect_zuris_game(tab)
  expect_zuris_game(other)
  expect other.is_disabled("Redo")
}

test "a link asks before it replaces progress, and gives all of one game or all of the other" {
  answer = each("Use the link's game", "Keep the one here", "escape")
  tab = open_game(address: zuris_link())
  press_all(tab, "down a")
  (shown, before) = (progress(tab), saved_text(tab))
  tab.visit(zuris_link())
  expect tab.is_visible("Replace your game here with the link's?") and saved_text(tab) == before
  if answer == "escape" { tab.press(answer) } else { tab.click(answer) }
  for _ in 0..2 {
    if answer == "Use the link's game" {
      expect_zuris_game(tab)
      expect ribbon(tab, 2, [20]) == "?"
    } else {
      expect progress(tab) == shown and saved_text(tab) == before
    }

    expect tab.address() == seniors_77.address and tab.count(css("dialog")) == 0
    tab.reload()
  }
}

test "an older link gives no samples back, and says so for as long as it takes" {
  tab = open_game(address: zuris_link())
  for name in ["Amara", "Noor"] { tab.click("Ask {name}") }
  before = saved_text(tab)
  tab.visit(zuris_link())
  wait(30s)
  expect tab.count(css("dialog")) == 0 and notices(tab) == [samples_notice]
  expect tab.is_visible("0 of 5 left")
    and saved_text(tab) == before
    and tab.address() == seniors_77.address
  tab.reload()
  expect tab.is_visible("0 of 5 left") and notices(tab).is_empty()
  finish_zuris_game(tab)
  expect tab.texts(css(".result b")) == ["41", "88"]
  tab.visit(zuris_link())
  expect notices(tab) == [finished_notice]
}

test "a link whose samples don't begin with those here is refused, until another challenge opens" {
  tab = open_game(address: seniors_77.address)
  for name in ["Noor", "Amara"] { tab.click("Ask {name}") }
  tab.visit(zuris_link())
  expect tab.count(css("dialog")) == 0 and notices(tab) == [samples_notice]
  expect tab.is_visible("3 of 5 left")
  for button in ["New challenge", "Seniors"] { tab.click(button) }
  wait(1s)
  expect notices(tab).is_empty()
}

test "a newer link asks about marks, and is refused if another tab orders while it asks" {
  set_time_limit(2m)
  (tab, phone) =
    (open_game(address: zuris_link()), open_game(address: zuris_link(), browser: "phone"))
  phone.click("Ask Amara")
  tab.click("Noor")
  tab.visit(copied_by(phone, "Copy my game"))
  question = tab.texts(css("dialog")).join("")
  orders_meanwhile = each(true, false)
  if orders_meanwhile { open_game(address: seniors_77.address).click("Ask Zuri") }
  tab.click("Use the link's game")
  for is_reloaded in [false, true] {
    if is_reloaded { tab.reload() }
    (cards, name) = (tab.count(css(".zuri .sample")), tab.texts(css(".name[aria-pressed=true]")))
    expect tab.is_visible("1 of 5 left") and tab.is_visible("Who did 1–8?")
    if orders_meanwhile {
      expect cards == 2 and name == ["Noor"] and (is_reloaded or notices(tab) == [samples_notice])
    } else {
      expect cards == 1 and name == ["Zuri"] and is_sure(tab) and notices(tab).is_empty()
    }
  }

  expect question.contains("loses any marks and measurements") and not question.contains("sample")
}

test "a link can't undo a verdict, or its place in the tally" {
  tab = open_game(address: zuris_link())
  lengthen_zuris_stretch(tab)
  finish_zuris_game(tab)
  tab.visit(zuris_link())
  expect notices(tab) == [finished_notice] and tab.count(css("dialog")) == 0
  tab.reload()
  expect tab.texts(css(".result b")) == ["39", "81"]
  expect tab.texts(css(".tally")) == ["Your recent games: 0 won, 0 drawn, 1 lost."]
}

test "nor can it undo one that another tab reaches while it asks" {
  other = open_game(address: zuris_link())
  press_all(other, "up a down")
  tab = open_game(address: zuris_link())
  press_all(other, "end a down a")
  other.click("Hand in my answer")
  tab.click("Use the link's game")
  wait(100ms)
  expect notices(tab) == [finished_notice]
  for it in [tab, other] { expect it.texts(css(".result b")) == ["41", "81"] }
}

test "a link's game joins the other saved games, and damage to those is still told of and kept" {
  text = notebook_of([game_text(11, `"won"`), "3"])
  tab = open_game()
  tab.store(:local, "notebook", text, is_heard: false)
  tab.visit(zuris_link())
  expect_zuris_game(tab)
  expect notices(tab) == ["One saved game couldn't be read, and was left out."]
  expect tab.stored(:local, "notebook.unread") == text
  expect json.decode<Notebook>(saved_text(tab)).games.map(it => Int(it.id.number)) == [11, 77]
}

test "a link's game opens though the storage is full, and is saved once there's room" {
  tab = open_game(address: seniors_77.address)
  if each(false, true) { tab.click("Ask Amara") }
  tab.set_storage_full(true)
  tab.visit(zuris_link())
  expect_zuris_game(tab)
  tab.press("left")
  tab.set_storage_full(false)
  tab.press("right")
  tab.reload()
  expect_zuris_game(tab)
}
