import test_tabs { BrowserTab, css, wait }
import ../helpers/any_game {
  ask_again_and_again, open_game, open_on_phone, position, press_all, put_lens,
}
import ../helpers/beginners_1
import ../helpers/seniors_77

with test_tabs

fn heading(tab: BrowserTab) -> Text { tab.texts(css(".coach h2")).join("") }

test "the advice leads through a whole game" {
  set_time_limit(2m)
  tab = open_game()
  for name in ["Amara", "Noor", "Zuri"] {
    expect heading(tab) == "Three students braided this. Who did what?"
    tab.click("Ask {name}")
  }

  expect heading(tab) == "Measure the braid"
  tab.press("end")
  expect heading(tab) == "Find the handovers"
  put_lens(tab, 0, 20)
  for key in ["m", "n"] { tab.press(key) }
  expect heading(tab) == "Name each stretch"
  for key in ["left", "z"] { tab.press(key) }
  expect heading(tab) == "Any more handovers here?"
  tab.press("down")
  expect heading(tab) == "Measure the braid"
  beginners_1.mark_everything(tab)
  expect heading(tab) == "Every crossing has a name"
}

test "the advice stops asking for samples when none are left" {
  tab = open_game()
  ask_again_and_again(tab, "Noor", 6)
  expect heading(tab) == "Measure the braid"
}

test "on a phone, a button scrolls to the samples, and changes nothing else" {
  tab = open_on_phone(seniors_77.address)
  expect tab.bounding_box(css(".samples")).y >= 800.0
  tab.tap("Go to the samples")
  wait(2s)
  budget = tab.bounding_box(css(".budget", text: "5 of 5 left"))
  expect budget.y >= 0.0 and budget.y + budget.height <= 800.0
  expect position(tab) == "Braid 1, crossing 3 of 56" and tab.address() == seniors_77.address
  expect tab.stored_keys(:local).is_empty() and tab.is_visible("Go to the samples")
  tab.resize(1400, 900)
  expect not tab.is_visible("Go to the samples")
}

fn has_tip(tab: BrowserTab) -> Bool { tab.has_text(css(".coach"), "Sure of a stretch?") }

test "being sure is suggested while any braid is fully named and nothing is sure" {
  set_time_limit(2m)
  tab = open_game()
  for (keys, is_suggested) in [
    ("", false), ("m a", false), ("left n", true), ("down", true), ("m z s", false), ("s", true),
    ("up end m", false),
  ] {
    press_all(tab, keys)
    expect has_tip(tab) == is_suggested
  }
}

test "the suggestion displaces neither the practice warning nor the call to hand in" {
  tab = open_game()
  beginners_1.mark_everything(tab)
  expect has_tip(tab) and tab.has_text(css(".coach .warning"), "This would be a practice game.")
  for name in ["Amara", "Noor"] { tab.click("Ask {name}") }
  expect has_tip(tab) and tab.has_text(css(".coach"), "Hand it in when you're ready")
  tab.click(css(".banner .primary"))
  expect tab.count(css(".result")) == 1
}
