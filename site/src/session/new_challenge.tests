// Picking another challenge.
import test_tabs { css }
import ../helpers/any_game { open_game, position, put_lens, title }
import ../helpers/beginners_1
import ../helpers/saves { game_text, open_saved }

with test_tabs

test "a new challenge starts clean, with nothing to undo" {
  tab = open_game()
  tab.click("Ask Noor")
  put_lens(tab, 1, 50)
  tab.press("m")
  tab.click("New challenge")
  tab.click("Seniors")
  expect title(tab).starts_with("Seniors, no. ") and tab.is_visible("5 of 5 left")
  expect position(tab).starts_with("Braid 1, crossing 3 of") and tab.is_disabled("Undo")
}

test "twenty new challenges never repeat the last, and are spread over all the numbers" {
  set_time_limit(3m)
  tab = open_game()
  var numbers: List<Int> = [1]
  for _ in 0..20 {
    tab.click("New challenge")
    tab.click("Seniors")
    number = title(tab).strip_prefix("Seniors, no. ")?.to_int() else panic("it has no number")
    expect numbers.last() != number
    numbers.push(number)
  }

  for quarter in 0..4 {
    expect numbers[1..].any(number => number / 25_000 == quarter)
  }
}

test "the verdict offers another hairstyle from the same class" {
  tab = open_game()
  beginners_1.play_through(tab)
  tab.click("Another hairstyle")
  expect title(tab).starts_with("Beginners, no. ") and title(tab) != "Beginners, no. 1"
  expect tab.is_visible("Hand in my answer") and tab.count(css(".habits")) == 0
}

test "another hairstyle keeps a harder level too" {
  tab = open_saved([game_text(4821, `"lost"`)])
  tab.click("Another hairstyle")
  expect title(tab).starts_with("Seniors, no. ") and title(tab) != "Seniors, no. 4821"
}
