import test_tabs { BrowserTab, css }
import ../helpers { ask_again_and_again, mark_everything, open_game, position, put_lens }

with test_tabs

fn heading(tab: BrowserTab) -> Text { tab.texts(css(".coach h2")).join("") }

test "the advice leads through a whole game" {
  set_time_limit(2m)
  tab = open_game()
  for name in ["Amara", "Noor", "Zuri"] {
    expect heading(tab) == "Three students braided this. Who did what?"
    tab.click("Ask {name}")
  }

  expect heading(tab) == "Measure the braid"
  tab.press("end")
  expect heading(tab) == "Find the handovers"
  put_lens(tab, 0, 20)
  for key in ["m", "n"] { tab.press(key) }
  expect heading(tab) == "Name each stretch"
  for key in ["left", "z"] { tab.press(key) }
  expect heading(tab) == "Any more handovers here?"
  tab.press("down")
  expect heading(tab) == "Measure the braid"
  mark_everything(tab)
  expect heading(tab) == "Every crossing has a name"
}

test "the advice stops asking for samples when none are left" {
  tab = open_game()
  ask_again_and_again(tab, "Noor", 6)
  expect heading(tab) == "Measure the braid"
}

test "the help opens and closes, and the game hears no keys meanwhile" {
  tab = open_game()
  tab.click("How to play")
  expect tab.is_visible("Back to the braids")
  expect tab.has_text(css(".help"), "samples from fewer than two students")
  for key in ["right", "a", "escape"] { tab.press(key) }
  expect not tab.is_visible("Back to the braids")
  expect position(tab) == "Braid 1, crossing 3 of 48" and tab.is_disabled("Undo")
}
