import test_tabs { BrowserTab, css }
import ../helpers/any_game {
  is_sure, open_game, press_all, put_lens, question, ribbon, stage, x_of, y_of,
}
import ../helpers/beginners_1
import ../helpers/seniors_77

with test_tabs

test "a handover parts two stretches, which are named separately" {
  tab = open_game()
  expect question(tab) == "Who did 1–48?"
  tab.click("Noor")
  put_lens(tab, 0, 20)
  tab.click("Mark handover")
  expect question(tab) == "Who did 21–48?" and ribbon(tab, 0, [1, 18, 21, 46]) == "NN??"
  tab.click("Zuri")
  expect ribbon(tab, 0, [1, 18, 21, 46]) == "NNZZ" and ribbon(tab, 1, [1, 50]) == "??"
  expect tab.texts(css(".name[aria-pressed=true]")) == ["Zuri"]
  tab.click("Toward the root")
  expect question(tab) == "Who did 1–20?" and tab.texts(css(".name[aria-pressed=true]")) == ["Noor"]
}

test "marking the same place twice takes the handover away" {
  tab = open_game()
  put_lens(tab, 1, 9)
  for key in ["a", "m", "z"] { tab.press(key) }
  expect ribbon(tab, 1, [1, 50]) == "AZ"
  tab.click("Remove handover")
  expect question(tab) == "Who did 1–56?" and ribbon(tab, 1, [1, 50]) == "AA"
}

test "there's no handover at the root" {
  tab = open_game()
  for key in ["home", "m"] { tab.press(key) }
  expect tab.is_disabled("Mark handover") and question(tab) == "Who did 1–48?"
}

test "a stretch of one crossing is asked about by its one number" {
  tab = open_game(address: seniors_77.address)
  for key in ["end", "m"] { tab.press(key) }
  expect question(tab) == "Who did 56?"
}

test "the question fits a stretch of one, two or more crossings, at the root, the tip or between" {
  tab = beginners_1.open_with_pins([1, 3, 20, 21, 47])
  for (crossing, span) in [
    (0, "1"), (2, "2–3"), (3, "4–20"), (20, "21"), (46, "22–47"), (47, "48"),
  ] {
    put_lens(tab, 0, crossing)
    expect question(tab) == "Who did {span}?"
  }
}

test "the keys undo and redo marks in order" {
  tab = beginners_1.open_with_pins([30, 10])
  for (key, expected) in [
    ("ctrl+z", "Who did 1–30?"),
    ("ctrl+z", "Who did 1–48?"),
    ("ctrl+shift+z", "Who did 1–30?"),
    ("ctrl+shift+z", "Who did 11–30?"),
  ] {
    tab.press(key)
    expect question(tab) == expected
  }
}

test "shift and an arrow move a stretch's start, unless it's the first" {
  tab = beginners_1.open_with_pins([10])
  for key in ["shift+left", "shift+left", "shift+right"] { tab.press(key) }
  expect question(tab) == "Who did 10–48?"
  for key in ["left", "shift+right"] { tab.press(key) }
  expect question(tab) == "Who did 1–9?"
}

test "a move that changes nothing isn't a step to undo" {
  tab = open_game()
  for key in ["a", "a", "ctrl+z"] { tab.press(key) }
  expect tab.is_disabled("Undo") and ribbon(tab, 0, [10]) == "?"
}

// Has "!" for each of these crossings of the first braid whose ribbon is underlined.
fn underlines(tab: BrowserTab, crossings: [Int]) -> Text {
  y = y_of(tab, 0, 0.85) + 10.5
  crossings
    .map(at => tab.color_at(stage(), x_of(tab, 0, at), y))
    .map(color => if color.a == 255 and color.r == 244 and color.b == 225 { "!" } else { "." })
    .join("")
}

test "the button and the key turn a named stretch sure and back, and its ribbon shows it" {
  tab = beginners_1.open_with_pins([10, 30])
  put_lens(tab, 0, 20)
  tab.press("s")
  expect tab.is_disabled("I'm sure") and not is_sure(tab) and underlines(tab, [12]) == "."
  tab.press("n")
  tab.click("I'm sure")
  expect is_sure(tab) and underlines(tab, [9, 10, 29, 30]) == ".!!."
  tab.press("s")
  expect not is_sure(tab) and underlines(tab, [9, 10, 29, 30]) == "...."
}

test "on a phone, a sure stretch of one crossing shows, though its pins hide its band" {
  tab = beginners_1.open_with_pins([20, 21])
  tab.resize(390, 800)
  press_all(tab, "left z s end")
  expect underlines(tab, [19, 20, 21]) == ".!."
}

test "being sure is one step to undo, and undoing any move brings it back" {
  set_time_limit(2m)
  tab = beginners_1.open_with_pins([10])
  press_all(tab, "s z s ctrl+z")
  expect not is_sure(tab) and ribbon(tab, 0, [20]) == "Z"
  tab.press("ctrl+shift+z")
  for move in ["s", "a", "m", "right m"] {
    expect is_sure(tab)
    press_all(tab, move)
    expect not is_sure(tab)
    tab.press("ctrl+z")
  }

  tab.reload()
  expect is_sure(tab) and underlines(tab, [5, 20]) == ".!"
}

test "the keys still work once the focused button has been disabled by an unnamed stretch" {
  tab = beginners_1.open_with_pins([10])
  tab.press("z")
  tab.click("I'm sure")
  press_all(tab, "left left")
  expect tab.is_disabled("I'm sure")
  press_all(tab, "right right")
  expect is_sure(tab)
}
