import json
import test_tabs { BrowserTab, css }
import ../copier { Copier }
import ../helpers/any_game {
  address_in, copied_by, is_sure, legend, notices, open_game, position, press_all, ribbon,
}
import ../helpers/beginners_1
import ../helpers/saves { saved_text }
import ../helpers/seniors_77 { expect_zuris_game, open_with_zuris_stretch, zuris_link }
import ../rules/braid { Braider }
import ../rules/challenge { ChallengeId }
import ../rules/game { Game }
import ../rules/notebook { Notebook }

with test_tabs

test "the arrow keys in the menu leave the lens alone" {
  tab = open_game()
  tab.click("New challenge")
  for key in ["down", "down", "m"] { tab.press(key) }
  expect position(tab) == "Braid 1, crossing 3 of 48" and tab.is_disabled("Undo")
}

fn carried_over(tab: BrowserTab) -> BrowserTab {
  open_game(address: copied_by(tab, "Copy my game"), browser: "phone")
}

fn shown(tab: BrowserTab) -> List<Text> { tab.texts(css("main")) }

test "a game is copied without a change, and comes up in another browser" {
  tab = open_with_zuris_stretch()
  tab.press("s")
  (before, saved) = (shown(tab), tab.stored(:local, "notebook"))
  expect copied_by(tab, "Copy my game") == zuris_link()
  expect notices(tab) == ["Link copied. Open it on your other device to carry on."]
  expect shown(tab) == before and tab.stored(:local, "notebook") == saved
  expect tab.address() == seniors_77.address
    and tab.is_enabled("Undo")
    and tab.count(css("dialog")) == 0

  phone = open_game(address: zuris_link(), browser: "phone")
  expect_zuris_game(phone)
  expect shown(phone) == before and phone.stored(:local, "notebook") == saved
  expect phone.texts(css(".sample dd")) == [
    "185 g", "93.9%", "−0.1°",
    "204 g", "109.3%", "+0.9°",
    "197 g", "101.4%", "−2.4°",
  ]
  expect phone.is_visible("Who did 1–8?") and is_sure(phone)
  expect phone.texts(css(".name[aria-pressed=true]")) == ["Zuri"]
  phone.press("right")
  expect phone.is_visible("Who did 9–40?") and phone.count(css(".name[aria-pressed=true]")) == 0
}

test "a game's link is the plain one with more after it" {
  tab = open_game(address: seniors_77.address)
  tab.click("Copy link")
  plain = tab.copied() else panic("nothing was copied")
  tab.click("Copy my game")
  expect tab.copied() is some(link) and link.starts_with("{plain}&g=")
}

test "a game can't be copied after the verdict" {
  tab = open_game()
  expect tab.is_visible("Copy my game")
  beginners_1.play_through(tab)
  expect not tab.is_visible("Copy my game") and tab.is_visible("Copy link")
}

test "where a game was carried to, the plain link is still the bare hairstyle" {
  phone = open_game(address: zuris_link(), browser: "phone")
  expect copied_by(phone, "Copy link") == seniors_77.address
  friend = open_game(address: seniors_77.address, browser: "friend")
  expect friend.is_visible("Seniors, no. 77") and friend.is_visible("5 of 5 left")
  friend.press("down")
  expect friend.is_visible("Who did 1–40?") and ribbon(friend, 1, [3, 20]) == "??"
  phone.visit("/")
  expect_zuris_game(phone)

  // The pin's head covers the ribbon at the crossing on each side of it.
  expect ribbon(phone, 1, [3, 6, 9, 20]) == "ZZ??"
}

test "a game's link has nothing else that was in the address" {
  tab = open_game(address: "{seniors_77.address}&from=mail#samples")
  tab.click("Ask Noor")
  expect carried_over(tab).is_visible("4 of 5 left")
}

test "a sure stretch comes over with only what's been measured of it" {
  tab = open_game(address: seniors_77.address)
  press_all(tab, "n s")
  phone = carried_over(tab)
  expect legend(phone)
    == ["Amara no evidence", "Noor 197 g, 97.3%, −2.2° on 5 crossings", "Zuri no evidence"]
  phone.press("end")
  expect legend(phone)[1] == "Noor 201 g, 102.7%, −0.8° on 56 crossings"
}

test "six samples and a pin at every crossing all come over, in 400 characters" {
  set_time_limit(5m)
  plain = "/?challenge=99999&class=beginners"
  tab = open_game(address: plain)
  settings = [
    "slow, fine", "slow, thick", "steady, medium", "steady, thick", "quick, fine", "quick, medium",
  ]
  for index, setting in settings {
    tab.click(setting)
    tab.click("Ask {["Amara", "Noor", "Zuri"][index % 3]}")
  }

  sizes = Game(ChallengeId { number: 99_999, level: :beginners }).markings.map(it => it.size)
  var done = 0
  for size in sizes {
    tab.press("home")
    for at in 0..size {
      if at > 0 { press_all(tab, "right m") }
      tab.press(["a", "n", "z"][done % 3])
      if done % 2 == 0 { tab.press("s") }
      done += 1
    }

    tab.press("down")
  }

  link = copied_by(tab, "Copy my game")
  expect done == 144 and link.starts_with(plain) and link.size - plain.size <= 400
  phone = open_game(address: link, browser: "phone")

  // The square that's picked for the next order is no part of a game.
  phone.click("quick, medium")
  expect phone.is_visible("0 of 6 left") and shown(phone) == shown(tab)
  saved = phone.stored(:local, "notebook") else panic("nothing is saved")
  expect tab.stored(:local, "notebook") == saved
  stretches = json.decode<Notebook>(saved).games[0].markings.flat_map(it => it.stretches)
  expect stretches.map(it => (it.braider, it.is_sure))
    == List.filled_by(144, at => (some(Braider.all[at % 3]), at % 2 == 0))
}

type RefusingCopier {}

RefusingCopier is Copier {
  fn write(self, _text: Str) -> Copier.write { :refused }
}

test "a link that the browser won't copy is shown whole, and fits a phone"
    with Copier = RefusingCopier {} {
  set_time_limit(2m)
  tab = open_with_zuris_stretch()
  tab.press("s")
  tab.resize(390, 800)
  expect not tab.overflows_horizontally(css("html"))
  tab.tap("Copy my game")
  expect notices(tab).is_empty() and tab.is_focused("Link to my game")
  expect address_in(tab.value("Link to my game")) == zuris_link()
  for part in ["html", "dialog", "textarea"] { expect not tab.overflows_horizontally(css(part)) }
  box = tab.bounding_box(css("dialog"))
  expect box.x >= 0.0
    and box.x + box.width <= 390.0
    and box.y >= 0.0
    and box.y + box.height <= 800.0

  // The keys that select text leave the lens alone.
  press_all(tab, "home shift+right end")
  tab.click("Done")
  expect position(tab) == "Braid 2, crossing 8 of 40" and tab.count(css("dialog")) == 0
}

test "when the browser won't copy the plain link, a notice says so, and nothing else changes"
    with Copier = RefusingCopier {} {
  tab = open_game(address: zuris_link())
  before = saved_text(tab)
  tab.click("Copy link")
  expect notices(tab) == ["This browser wouldn't copy it. Share the page's address instead."]
  expect_zuris_game(tab)
  expect saved_text(tab) == before and tab.address() == seniors_77.address
}
