import random
import test_tabs { BrowserTab, css }
import ../helpers/any_game {
  is_sure, open_game, press_all, put_lens, ribbon, stage, track_of, x_of, y_of,
}
import ../helpers/seniors_77

with test_tabs

fn question(tab: BrowserTab) -> Text { tab.texts(css("#stretch")).join("") }

test "a handover parts two stretches, which are named separately" {
  tab = open_game()
  expect question(tab) == "Who did 1–48?"
  tab.click("Noor")
  put_lens(tab, 0, 20)
  tab.click("Mark handover")
  expect question(tab) == "Who did 21–48?" and ribbon(tab, 0, [1, 18, 21, 46]) == "NN??"
  tab.click("Zuri")
  expect ribbon(tab, 0, [1, 18, 21, 46]) == "NNZZ" and ribbon(tab, 1, [1, 50]) == "??"
  expect tab.texts(css(".name[aria-pressed=true]")) == ["Zuri"]
  tab.click("Toward the root")
  expect question(tab) == "Who did 1–20?" and tab.texts(css(".name[aria-pressed=true]")) == ["Noor"]
}

test "marking the same place twice takes the handover away" {
  tab = open_game()
  put_lens(tab, 1, 9)
  for key in ["a", "m", "z"] { tab.press(key) }
  expect ribbon(tab, 1, [1, 50]) == "AZ"
  tab.click("Remove handover")
  expect question(tab) == "Who did 1–56?" and ribbon(tab, 1, [1, 50]) == "AA"
}

test "there's no handover at the root" {
  tab = open_game()
  for key in ["home", "m"] { tab.press(key) }
  expect tab.is_disabled("Mark handover") and question(tab) == "Who did 1–48?"
}

test "a stretch of one crossing is asked about by its one number" {
  tab = open_game(address: seniors_77.address)
  for key in ["end", "m"] { tab.press(key) }
  expect question(tab) == "Who did 56?"
}

// The x of the edge between this crossing and the one before it, to within a pixel or two.
fn edge_x(tab: BrowserTab, crossing: Int) -> F64 {
  (x_of(tab, 0, crossing - 1) + x_of(tab, 0, crossing)) / 2.0
}

fn point_at_edge(tab: BrowserTab, crossing: Int) {
  tab.point_at(stage(), edge_x(tab, crossing), y_of(tab, 0, 0.85))
}

fn open_with_pins(crossings: [Int]) -> BrowserTab {
  tab = open_game()
  for crossing in crossings {
    put_lens(tab, 0, crossing)
    tab.press("m")
  }

  tab
}

test "the question fits a stretch of one, two or more crossings, at the root, the tip or between" {
  tab = open_with_pins([1, 3, 20, 21, 47])
  for (crossing, span) in [
    (0, "1"), (2, "2–3"), (3, "4–20"), (20, "21"), (46, "22–47"), (47, "48"),
  ] {
    put_lens(tab, 0, crossing)
    expect question(tab) == "Who did {span}?"
  }
}

test "a pin can be dragged up to its neighbor, and the whole drag is one step to undo" {
  tab = open_with_pins([10, 30])
  point_at_edge(tab, 10)
  tab.pointer_down()
  point_at_edge(tab, 15)
  expect question(tab) == "Who did 16–30?"
  point_at_edge(tab, 40)
  tab.pointer_up()
  expect question(tab) == "Who did 30?"
  tab.click("Undo")
  expect question(tab) == "Who did 11–30?"
  tab.click("Redo")
  expect question(tab) == "Who did 30?" and tab.is_disabled("Redo")
}

test "a key that removes the pin in the middle of a drag ends the drag" {
  tab = open_with_pins([10, 30])
  point_at_edge(tab, 10)
  tab.pointer_down()
  tab.press("m")
  point_at_edge(tab, 20)
  tab.pointer_up()
  expect question(tab) == "Who did 1–30?"
}

test "the pin that's dragged is the one that was pressed" {
  tab = open_with_pins([10, 30])
  point_at_edge(tab, 30)
  tab.pointer_down()
  point_at_edge(tab, 35)
  tab.pointer_up()
  expect question(tab) == "Who did 36–48?"
  tab.press("left")
  expect question(tab) == "Who did 11–35?"
}

// The pin is known by its stretch, which another braid or an earlier marking may not have.
test "a drag ends when the lens or the marks are changed from under it" {
  (key, expected) =
    each(("down", "Who did 1–56?"), ("ctrl+z", "Who did 11–48?"), ("right", "Who did 31–48?"))

  tab = open_with_pins([10, 30])
  point_at_edge(tab, 30)
  tab.pointer_down()
  tab.press(key)
  point_at_edge(tab, 40)
  tab.pointer_up()
  expect question(tab) == expected
}

test "a drag ends when the answer is refused" {
  tab = open_with_pins([10])
  for key in ["a", "left", "n"] { tab.press(key) }
  point_at_edge(tab, 10)
  tab.pointer_down()
  tab.press_in("Hand in my answer", "enter")
  point_at_edge(tab, 40)
  tab.pointer_up()
  expect question(tab) == "Who did 1–56?"
}

test "a drag ends when another challenge is opened" {
  tab = open_game()
  tab.click("New challenge")
  tab.click("Seniors")
  tab.back()
  put_lens(tab, 0, 10)
  tab.press("m")
  point_at_edge(tab, 10)
  tab.pointer_down()
  further = edge_x(tab, 40)
  tab.forward()
  tab.point_at(stage(), further, y_of(tab, 0, 0.85))
  tab.pointer_up()
  expect question(tab).starts_with("Who did 1–") and tab.is_disabled("Undo")
}

test "the keys undo and redo marks in order" {
  tab = open_with_pins([30, 10])
  for (key, expected) in [
    ("ctrl+z", "Who did 1–30?"),
    ("ctrl+z", "Who did 1–48?"),
    ("ctrl+shift+z", "Who did 1–30?"),
    ("ctrl+shift+z", "Who did 11–30?"),
  ] {
    tab.press(key)
    expect question(tab) == expected
  }
}

test "only the latest finger drags, and a canceled touch puts its pin back" {
  tab = open_with_pins([10])
  y = y_of(tab, 0, 0.85)
  tab.finger_down(stage(), edge_x(tab, 40), y, finger: 1)
  tab.finger_down(stage(), edge_x(tab, 10), y, finger: 2)
  tab.finger_move(stage(), edge_x(tab, 20), y, finger: 2)
  tab.finger_move(stage(), edge_x(tab, 35), y, finger: 1)
  expect question(tab) == "Who did 21–48?"
  tab.cancel_touch()
  expect question(tab) == "Who did 11–48?"
  tab.click("Undo")
  expect question(tab) == "Who did 1–48?"
}

test "shift and an arrow move a stretch's start, unless it's the first" {
  tab = open_with_pins([10])
  for key in ["shift+left", "shift+left", "shift+right"] { tab.press(key) }
  expect question(tab) == "Who did 10–48?"
  for key in ["left", "shift+right"] { tab.press(key) }
  expect question(tab) == "Who did 1–9?"
}

test "a move that changes nothing isn't a step to undo" {
  tab = open_game()
  for key in ["a", "a", "ctrl+z"] { tab.press(key) }
  expect tab.is_disabled("Undo") and ribbon(tab, 0, [10]) == "?"
}

test "a click on the side of a pin's head leaves it where it is, though the hand shakes" {
  tab = open_with_pins([10])
  (x, y) = (edge_x(tab, 10) - 9.0, y_of(tab, 0, 0.85))
  tab.point_at(stage(), x, y)
  tab.pointer_down()
  tab.point_at(stage(), x, y + 1.0)
  tab.pointer_up()
  expect question(tab) == "Who did 11–48?"
}

test "scrolling a phone from a pin leaves it where it is" {
  (off_center, slant) = each((12.0, 0.0), (0.0, 50.0))
  tab = open_with_pins([10])
  tab.resize(390, 700)
  (x, y) = (edge_x(tab, 10) + off_center, y_of(tab, 0, 0.85))
  tab.finger_down(stage(), x, y)
  tab.finger_move(stage(), x + slant, y - 120.0)
  tab.finger_up()
  expect question(tab) == "Who did 11–48?"
}

test "wherever a pin is held, it goes as far as the finger does, unless the touch is canceled" {
  set_time_limit(3m)
  width = each(340, 1400)
  tab = open_game()
  tab.resize(width, 900)
  put_lens(tab, 1, 28)
  tab.press("m")
  track = track_of(tab, 1)
  var rng = random.new(width), pin = 28
  for _ in 0..20 {
    x = track.edges[pin] + F64(rng.between(-13, 13))
    y = y_of(tab, 1, 0.85) + F64(rng.between(-5, 5))
    goal = rng.between(4, 52)
    miss = (rng.float() - 0.5) * 0.5 * track.step

    // It overshoots first, since a browser doesn't report a finger's first few pixels.
    tab.finger_down(stage(), x, y)
    tab.finger_move(stage(), x + 60.0, y)
    tab.finger_move(stage(), x + track.edges[goal] - track.edges[pin] + miss, y)
    if rng.chance(0.3) {
      tab.cancel_touch()
    } else {
      tab.finger_up()
      pin = goal
    }

    expect question(tab) == "Who did {pin + 1}–56?"
  }
}

// A context menu can take the button's release, and the page then only loses the pointer.
test "a pin stops following the mouse when the page has lost the pointer" {
  tab = open_with_pins([10])
  point_at_edge(tab, 10)
  tab.pointer_down()
  point_at_edge(tab, 15)
  tab.fire_event(stage(), "lostpointercapture")
  point_at_edge(tab, 40)
  expect question(tab) == "Who did 16–48?"
}

// Has "!" for each of these crossings of the first braid whose ribbon is underlined.
fn underlines(tab: BrowserTab, crossings: [Int]) -> Text {
  y = y_of(tab, 0, 0.85) + 10.5
  crossings
    .map(at => tab.color_at(stage(), x_of(tab, 0, at), y))
    .map(color => if color.a == 255 and color.r == 244 and color.b == 225 { "!" } else { "." })
    .join("")
}

test "the button and the key turn a named stretch sure and back, and its ribbon shows it" {
  tab = open_with_pins([10, 30])
  put_lens(tab, 0, 20)
  tab.press("s")
  expect tab.is_disabled("I'm sure") and not is_sure(tab) and underlines(tab, [12]) == "."
  tab.press("n")
  tab.click("I'm sure")
  expect is_sure(tab) and underlines(tab, [9, 10, 29, 30]) == ".!!."
  tab.press("s")
  expect not is_sure(tab) and underlines(tab, [9, 10, 29, 30]) == "...."
}

test "on a phone, a sure stretch of one crossing shows, though its pins hide its band" {
  tab = open_with_pins([20, 21])
  tab.resize(390, 800)
  press_all(tab, "left z s end")
  expect underlines(tab, [19, 20, 21]) == ".!."
}

test "being sure is one step to undo, and undoing any move brings it back" {
  set_time_limit(2m)
  tab = open_with_pins([10])
  press_all(tab, "s z s ctrl+z")
  expect not is_sure(tab) and ribbon(tab, 0, [20]) == "Z"
  tab.press("ctrl+shift+z")
  for move in ["s", "a", "m", "right m"] {
    expect is_sure(tab)
    press_all(tab, move)
    expect not is_sure(tab)
    tab.press("ctrl+z")
  }

  tab.reload()
  expect is_sure(tab) and underlines(tab, [5, 20]) == ".!"
}

test "the keys still work once the focused button has been disabled by an unnamed stretch" {
  tab = open_with_pins([10])
  tab.press("z")
  tab.click("I'm sure")
  press_all(tab, "left left")
  expect tab.is_disabled("I'm sure")
  press_all(tab, "right right")
  expect is_sure(tab)
}
