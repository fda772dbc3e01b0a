import test_tabs { css }
import ../helpers/any_game { open_game, position }

with test_tabs

test "the help opens and closes, and the game hears no keys meanwhile" {
  tab = open_game()
  tab.click("How to play")
  expect tab.is_visible("Back to the braids")
  expect tab.has_text(css(".help"), "samples from fewer than two students")
  expect tab.has_text(css(".help"), "a wrong sure stretch misleads the lines")
  for key in ["right", "a", "escape"] { tab.press(key) }
  expect not tab.is_visible("Back to the braids")
  expect position(tab) == "Braid 1, crossing 3 of 48" and tab.is_disabled("Undo")
}

test "the help explains “Copy my game”" {
  tab = open_game()
  tab.click("How to play")
  expect tab.has_text(css("dialog"), "“Copy my game” copies a link")
}
