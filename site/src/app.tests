import test_tabs { BrowserTab, css, open_blank_tab, wait }
import ./helpers/any_game {
  ask_everyone, is_sure, legend, open_game, position, press_all, put_lens,
}
import ./helpers/beginners_1
import ./helpers/seniors_77 { finish_zuris_game, open_with_zuris_stretch, zuris_link }

with test_tabs

test "the game in README.md plays as it's shown there" {
  set_time_limit(3m)
  tab = open_game(address: seniors_77.address)
  ask_everyone(tab)

  // Each stretch is given by the number of its first crossing.
  braids: List<List<(Int, Text)>> = [
    [(1, "Zuri"), (8, "Amara"), (17, "Zuri"), (37, "Noor")],
    [(1, "Zuri"), (9, "Amara"), (19, "Noor"), (27, "Amara"), (33, "Zuri")],
    [(1, "Noor"), (9, "Amara"), (17, "Noor"), (26, "Zuri"), (37, "Noor")],
  ]

  for braid, stretches in braids {
    for (first, name) in stretches {
      put_lens(tab, braid, first - 1)
      expect position(tab).starts_with("Braid {braid + 1}, crossing {first} of")
      if first > 1 { tab.click("Mark handover") }
      tab.click(name)
    }
  }

  tab.click("Hand in my answer")
  expect tab.texts(css(".result :is(h2, b)")) == ["Every crossing right!", "144", "81"]
  expect tab.texts(css(".tally")) == ["Your recent games: 1 won, 0 drawn, 0 lost."]
}

test "the page fits a phone, a tablet and a laptop, before and after the verdict" {
  set_time_limit(3m)
  tab = open_game()
  for is_over in [false, true] {
    if is_over { beginners_1.play_through(tab) }
    for width in [340, 680, 1080, 1400] {
      tab.resize(width, 900)
      expect not tab.overflows_horizontally(css("html"))
      expect not tab.overflows_horizontally(css(".bench"))
    }
  }
}

fn expect_in_sight(tab: BrowserTab, width: Int, height: Int) {
  for target in [css(".stage"), css(".tools"), "I'm sure", css(".chart"), css(".legend")] {
    box = tab.bounding_box(target)
    expect box.x >= 0.0 and box.x + box.width <= F64(width)
    expect box.y >= 0.0 and box.y + box.height <= F64(height)
  }
}

// The narrower width leaves room for a scroll bar.
test "on a laptop the braids, the buttons, the chart and the legend are in sight all through play" {
  set_time_limit(3m)
  (width, height) = each((1366, 650), (1349, 650), (1366, 720), (1366, 801))
  tab = open_game(address: seniors_77.address)
  tab.resize(width, height)
  for keys in ["", "n", "s end", "down a s home end", "down z s home end", "s up s up s"] {
    press_all(tab, keys)
    expect_in_sight(tab, width, height)
  }

  expect tab.count(css(".coach :is(.warning, .tip)")) == 2
}

test "with samples and a sure stretch, a laptop shows it all, and a phone has it all within its width" {
  set_time_limit(2m)
  tab = open_with_zuris_stretch()
  tab.resize(390, 800)
  tab.tap("I'm sure")
  expect is_sure(tab) and tab.bounding_box("I'm sure").height >= 40.0
  expect legend(tab)[2] == "Zuri 217 g, 92.1%, −1.9° on 16 crossings"
  for part in ["html", ".bench", ".legend"] { expect not tab.overflows_horizontally(css(part)) }

  tab.resize(1366, 650)
  tab.reload()
  expect_in_sight(tab, 1366, 650)
}

// The bench hides whatever sticks out of it, so the page doesn't scroll sideways to show that.
fn expect_whole_buttons(tab: BrowserTab) {
  bench = tab.bounding_box(css(".bench"))
  for box in tab.bounding_boxes(css(".bench button")) {
    expect box.x >= bench.x and box.x + box.width <= bench.x + bench.width
  }

  for part in ["html", "button"] { expect not tab.overflows_horizontally(css(part)) }
}

test "on a phone that's 280 wide no button is cut off, and Zuri can be given a stretch" {
  tab = open_blank_tab()
  tab.add_touch_screen()
  tab.resize(280, 653)
  tab.visit(zuris_link())
  expect_whole_buttons(tab)
  tab.tap("Toward the tip")

  // The next tap scrolls Zuri to the same spot, where at once it would pass for a double tap.
  wait(1s)
  tab.tap("Zuri")
  expect tab.is_visible("Who did 9–40?") and tab.texts(css(".name[aria-pressed=true]")) == ["Zuri"]
  expect_whole_buttons(tab)
  finish_zuris_game(tab)
  expect tab.is_visible("Another hairstyle")
  expect_whole_buttons(tab)
}

// Zooming, or moving the window to another screen, can do this and leave a canvas's size alone.
test "every canvas is painted again for the screen's new density" {
  set_time_limit(2m)
  tab = open_game()
  tab.click("Ask Noor")
  wait(2s)
  for density in [2.0, 1.1, 4.0 / 3.0, 3.0, 1.0] {
    tab.resize(1400, 900, pixel_ratio: density)
    wait(100ms)
    for canvas in [css(".hair"), css(".stage"), css(".chart"), css(".sample canvas")] {
      pixels = tab.bounding_box(canvas).width * density
      expect tab.attribute(canvas, "width") == pixels.to_fixed(0)
    }
  }
}

test "no run of random clicks and keys breaks the page" {
  set_time_limit(3m)
  tab = open_game()
  tab.set_frame_rate(4)
  tab.run_random_steps(60)
  expect tab.is_visible("Whose Hands Braided This")
}
