import test_tabs { css, wait }
import ./helpers { finish_game, mark_everything, open_game }

with test_tabs

test "a double click hands in the answer, and doesn't go on to the next hairstyle" {
  tab = open_game()
  mark_everything(tab)
  tab.double_click("Hand in my answer")
  expect tab.count(css(".result")) == 1 and tab.is_visible("Beginners, no. 1")
}

test "the page fits a phone, a tablet and a laptop, before and after the verdict" {
  set_time_limit(3m)
  tab = open_game()
  for is_over in [false, true] {
    if is_over { finish_game(tab) }
    for width in [340, 680, 1080, 1400] {
      tab.resize(width, 900)
      expect not tab.overflows_horizontally(css("html"))
      expect not tab.overflows_horizontally(css(".bench"))
    }
  }
}

// Zooming, or moving the window to another screen, can do this and leave a canvas's size alone.
test "every canvas is painted again for the screen's new density" {
  set_time_limit(2m)
  tab = open_game()
  tab.click("Ask Noor")
  wait(2s)
  for density in [2.0, 1.1, 4.0 / 3.0, 3.0, 1.0] {
    tab.resize(1400, 900, pixel_ratio: density)
    wait(100ms)
    for canvas in [css(".hair"), css(".stage"), css(".chart"), css(".sample canvas")] {
      pixels = tab.bounding_box(canvas).width * density
      expect tab.attribute(canvas, "width") == pixels.to_fixed(0)
    }
  }
}

test "no run of random clicks and keys breaks the page" {
  set_time_limit(3m)
  tab = open_game()
  tab.set_frame_rate(4)
  tab.run_random_steps(60)
  expect tab.is_visible("Whose Hands Braided This")
}
