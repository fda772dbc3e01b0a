import test_tabs { css }
import ./helpers { finish_game, mark_everything, open_game }

with test_tabs

test "a double click hands in the answer, and doesn't go on to the next hairstyle" {
  tab = open_game()
  mark_everything(tab)
  tab.double_click("Hand in my answer")
  expect tab.count(css(".result")) == 1 and tab.is_visible("Beginners, no. 1")
}

test "the page fits a phone, a tablet and a laptop, before and after the verdict" {
  set_time_limit(3m)
  tab = open_game()
  for is_over in [false, true] {
    if is_over { finish_game(tab) }
    for width in [340, 680, 1080, 1400] {
      tab.resize(width, 900)
      expect not tab.overflows_horizontally(css("html"))
      expect not tab.overflows_horizontally(css(".bench"))
    }
  }
}

test "no run of random clicks and keys breaks the page" {
  set_time_limit(3m)
  tab = open_game()
  tab.set_frame_rate(4)
  tab.run_random_steps(60)
  expect tab.is_visible("Whose Hands Braided This")
}
