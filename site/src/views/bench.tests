import test_tabs { BrowserTab, css }
import ../helpers/any_game { open_game, position, put_lens, stage, x_of, y_of }
import ../helpers/beginners_1
import ../helpers/seniors_77
import ../rules/braid

with test_tabs

test "each lane of the stage has a braid in it, with bare cloth between" {
  tab = open_game()
  for lane in 0..3 {
    hair = tab.color_at(css(".hair"), x_of(tab, lane, 20), y_of(tab, lane, 0.44))
    expect hair.a == 255 and hair.r > hair.b
    expect tab.color_at(css(".hair"), x_of(tab, lane, 20), y_of(tab, lane, 0.02)).a == 0
  }
}

test "the lens is drawn where it's put, and reads that crossing" {
  tab = open_game()
  put_lens(tab, 1, 30)
  expect position(tab) == "Braid 2, crossing 31 of 56"
  expect tab.color_at(stage(), x_of(tab, 1, 30) + 8.0, y_of(tab, 1, 0.18)).a == 255

  crossing = beginners_1.secrets().braid(1).crossings[30]
  expect tab.texts(css(".here")) == [
    "{200 + crossing.tension} g",
    "{(100.0 + F64(crossing.spacing) / 2.0).to_fixed(1)}%",
    braid.Measure.drift.show(F64(crossing.drift)),
  ]
}

test "the keys and the buttons move the lens" {
  tab = open_game()
  for key in ["right", "right", "left"] { tab.press(key) }
  expect position(tab) == "Braid 1, crossing 4 of 48"
  for key in ["end", "down"] { tab.press(key) }
  tab.click("Toward the root")
  expect position(tab) == "Braid 2, crossing 55 of 56"
  for key in ["home", "up"] { tab.press(key) }
  tab.click("Toward the tip")
  expect position(tab) == "Braid 1, crossing 2 of 48"
}

// How much of the bright ink lies on a line through the first braid's caption, from `left` to
// `right`. Ink that's under the lens, or mixed with its colors, doesn't count.
fn caption_ink(tab: BrowserTab, left: F64, right: F64) -> Int {
  y = y_of(tab, 0, 0.14)
  var total = 0
  for x in left.to_int_clamped()..right.to_int_clamped() {
    color = tab.color_at(stage(), F64(x), y)
    if (color.r - 244).abs() + (color.g - 237).abs() + (color.b - 225).abs() < 20 {
      total += color.a
    }
  }

  total
}

test "all of a braid's caption shows when the lens is at its tip" {
  set_time_limit(3m)
  (width, height) = each((1400, 900), (390, 800))
  tab = open_game(address: seniors_77.address)
  tab.resize(width, height)
  right = tab.bounding_box(stage()).width
  whole = caption_ink(tab, right - 160.0, right)
  tab.press("end")
  expect whole > 5000 and (caption_ink(tab, 0.0, right) - whole).abs() < whole / 20
}
