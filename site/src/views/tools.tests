import test_tabs { BrowserTab, css }
import ../helpers { open_game, put_lens, ribbon }

with test_tabs

fn question(tab: BrowserTab) -> Text { tab.texts(css("#stretch")).join("") }

test "a handover parts two stretches, which are named separately" {
  tab = open_game()
  expect question(tab) == "Who did 1–48?"
  tab.click("Noor")
  put_lens(tab, 0, 20)
  tab.click("Mark handover")
  expect question(tab) == "Who did 21–48?" and ribbon(tab, 0, [1, 18, 21, 46]) == "NN??"
  tab.click("Zuri")
  expect ribbon(tab, 0, [1, 18, 21, 46]) == "NNZZ" and ribbon(tab, 1, [1, 50]) == "??"
  expect tab.texts(css(".name[aria-pressed=true]")) == ["Zuri"]
  tab.click("Toward the root")
  expect question(tab) == "Who did 1–20?" and tab.texts(css(".name[aria-pressed=true]")) == ["Noor"]
}

test "marking the same place twice takes the handover away" {
  tab = open_game()
  put_lens(tab, 1, 9)
  for key in ["a", "m", "z"] { tab.press(key) }
  expect ribbon(tab, 1, [1, 50]) == "AZ"
  tab.click("Remove handover")
  expect question(tab) == "Who did 1–56?" and ribbon(tab, 1, [1, 50]) == "AA"
}

test "there's no handover at the root" {
  tab = open_game()
  for key in ["home", "m"] { tab.press(key) }
  expect tab.is_disabled("Mark handover") and question(tab) == "Who did 1–48?"
}
