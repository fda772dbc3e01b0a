// Dragging the lens and the pins with a mouse, and how a drag ends. Fingers are in touch.tests.
import test_tabs { BrowserTab, css }
import ../helpers/any_game {
  edge_x, is_sure, legend, open_game, point_at_crossing, position, press_all, put_lens, question,
  stage, x_of, y_of,
}
import ../helpers/beginners_1

with test_tabs

fn point_at_edge(tab: BrowserTab, crossing: Int) {
  tab.point_at(stage(), edge_x(tab, crossing), y_of(tab, 0, 0.85))
}

test "a drag keeps to its braid, stops at the tip, and ends when the button is let go" {
  tab = open_game()
  point_at_crossing(tab, 2, 5)
  tab.pointer_down()
  tab.point_at(stage(), x_of(tab, 2, 17), 5.0)
  expect position(tab) == "Braid 3, crossing 18 of 40"
  tab.point_at(stage(), 1300.0, 5.0)
  tab.pointer_up()
  point_at_crossing(tab, 2, 5)
  expect position(tab) == "Braid 3, crossing 40 of 40"
}

test "pressing on the chart moves the lens along its braid" {
  tab = open_game()
  put_lens(tab, 1, 3)
  tab.point_at(css(".chart"), x_of(tab, 1, 40), 20.0)
  tab.pointer_down()
  tab.point_at(css(".chart"), x_of(tab, 1, 44), 200.0)
  tab.pointer_up()
  expect position(tab) == "Braid 2, crossing 45 of 56"
}

test "a right click leaves the lens where it is" {
  tab = open_game()
  tab.right_click(each(stage(), css(".chart")))
  expect position(tab) == "Braid 1, crossing 3 of 48"
}

test "a pin can be dragged up to its neighbor, and the whole drag is one step to undo" {
  tab = beginners_1.open_with_pins([10, 30])
  point_at_edge(tab, 10)
  tab.pointer_down()
  point_at_edge(tab, 15)
  expect question(tab) == "Who did 16–30?"
  point_at_edge(tab, 40)
  tab.pointer_up()
  expect question(tab) == "Who did 30?"
  tab.click("Undo")
  expect question(tab) == "Who did 11–30?"
  tab.click("Redo")
  expect question(tab) == "Who did 30?" and tab.is_disabled("Redo")
}

test "the pin that's dragged is the one that was pressed" {
  tab = beginners_1.open_with_pins([10, 30])
  point_at_edge(tab, 30)
  tab.pointer_down()
  point_at_edge(tab, 35)
  tab.pointer_up()
  expect question(tab) == "Who did 36–48?"
  tab.press("left")
  expect question(tab) == "Who did 11–35?"
}

test "a click on the side of a pin's head leaves it where it is, though the hand shakes" {
  tab = beginners_1.open_with_pins([10])
  (x, y) = (edge_x(tab, 10) - 9.0, y_of(tab, 0, 0.85))
  tab.point_at(stage(), x, y)
  tab.pointer_down()
  tab.point_at(stage(), x, y + 1.0)
  tab.pointer_up()
  expect question(tab) == "Who did 11–48?"
}

test "the cursor changes over a pin, and for as long as one is held" {
  tab = beginners_1.open_with_pins([10, 20])
  point_at_edge(tab, 40)
  expect tab.count(css(".over-pin")) == 0
  point_at_edge(tab, 10)
  expect tab.count(css(".stage.over-pin")) == 1
  tab.pointer_down()
  point_at_edge(tab, 40)
  expect tab.count(css(".stage.over-pin")) == 1
}

test "on either canvas, the lens stays put once its drag has ended in any way" {
  set_time_limit(2m)
  tab = open_game()
  for canvas in [stage(), css(".chart")] {
    for ending in ["pointerup", "pointercancel", "lostpointercapture"] {
      tab.point_at(canvas, x_of(tab, 0, 10), 40.0)
      tab.pointer_down()
      tab.point_at(canvas, x_of(tab, 0, 15), 40.0)
      tab.fire_event(canvas, ending)
      tab.point_at(canvas, x_of(tab, 0, 40), 40.0)
      expect position(tab) == "Braid 1, crossing 16 of 48"
      tab.pointer_up()
    }
  }
}

// A context menu can take the button's release, and the page then only loses the pointer.
test "a pin stops following the mouse when the page has lost the pointer" {
  tab = beginners_1.open_with_pins([10])
  point_at_edge(tab, 10)
  tab.pointer_down()
  point_at_edge(tab, 15)
  tab.fire_event(stage(), "lostpointercapture")
  point_at_edge(tab, 40)
  expect question(tab) == "Who did 16–48?"
}

test "when the browser takes the mouse, a pin goes back, but what was measured on the way stays" {
  tab = beginners_1.open_with_pins([10])
  press_all(tab, "n s")
  point_at_edge(tab, 10)
  tab.pointer_down()
  point_at_edge(tab, 30)
  tab.fire_event(stage(), "pointercancel")
  expect question(tab) == "Who did 11–48?" and position(tab) == "Braid 1, crossing 11 of 48"
  expect legend(tab)[1].ends_with("on 23 crossings")
  tab.pointer_up()
  tab.click("Undo")
  expect question(tab) == "Who did 11–48?" and not is_sure(tab)
}

test "a key that removes the pin in the middle of a drag ends the drag" {
  tab = beginners_1.open_with_pins([10, 30])
  point_at_edge(tab, 10)
  tab.pointer_down()
  tab.press("m")
  point_at_edge(tab, 20)
  tab.pointer_up()
  expect question(tab) == "Who did 1–30?"
}

// The pin is known by its stretch, which another braid or an earlier marking may not have.
test "a drag ends when the lens or the marks are changed from under it" {
  (key, expected) =
    each(("down", "Who did 1–56?"), ("ctrl+z", "Who did 11–48?"), ("right", "Who did 31–48?"))

  tab = beginners_1.open_with_pins([10, 30])
  point_at_edge(tab, 30)
  tab.pointer_down()
  tab.press(key)
  point_at_edge(tab, 40)
  tab.pointer_up()
  expect question(tab) == expected
}

test "a drag ends when the answer is refused" {
  tab = beginners_1.open_with_pins([10])
  for key in ["a", "left", "n"] { tab.press(key) }
  point_at_edge(tab, 10)
  tab.pointer_down()
  tab.press_in("Hand in my answer", "enter")
  point_at_edge(tab, 40)
  tab.pointer_up()
  expect question(tab) == "Who did 1–56?"
}

test "a drag ends when another challenge is opened" {
  tab = open_game()
  tab.click("New challenge")
  tab.click("Seniors")
  tab.back()
  put_lens(tab, 0, 10)
  tab.press("m")
  point_at_edge(tab, 10)
  tab.pointer_down()
  further = edge_x(tab, 40)
  tab.forward()
  tab.point_at(stage(), further, y_of(tab, 0, 0.85))
  tab.pointer_up()
  expect question(tab).starts_with("Who did 1–") and tab.is_disabled("Undo")
}
