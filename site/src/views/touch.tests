// What a finger does on the canvases. It acts as the mouse does, unless it scrolls the page.
import random
import test_tabs { BrowserTab, css, wait }
import ../helpers/any_game {
  copied_by, edge_x, open_game, open_on_phone, position, press_all, put_lens, question, stage,
  track_of, x_of, y_of,
}
import ../helpers/beginners_1
import ../helpers/saves { saved_text }
import ../helpers/seniors_77 { expect_zuris_game, finish_zuris_game, zuris_link }
import ../rules/salvage { read_notebook }

with test_tabs

data Spot { canvas: Text, x: F64, y: F64 }

fn on_braid(tab: BrowserTab, braid: Int, crossing: Int) -> Spot {
  Spot { canvas: stage(), x: x_of(tab, braid, crossing), y: y_of(tab, braid, 0.44) }
}

fn on_chart(tab: BrowserTab, crossing: Int) -> Spot {
  Spot { canvas: css(".chart"), x: x_of(tab, 1, crossing), y: 10.0 }
}

// In Zuri's game, the one pin is between crossings 8 and 9 of the second braid.
fn on_pin(tab: BrowserTab) -> Spot {
  x = (on_braid(tab, 1, 7).x + on_braid(tab, 1, 8).x) / 2.0
  Spot { canvas: stage(), x, y: y_of(tab, 1, 0.85) }
}

fn swipe(tab: BrowserTab, from: Spot, right: F64, down: F64) {
  tab.finger_down(from.canvas, from.x, from.y)
  tab.finger_move(from.canvas, from.x + right, from.y + down)
  tab.finger_up()
}

fn tap(tab: BrowserTab, spot: Spot) {
  tab.finger_down(spot.canvas, spot.x, spot.y)
  tab.finger_up()
}

// The numbers of the crossings of braid 3 that are saved as measured.
fn measured(tab: BrowserTab) -> List<Int> {
  flags = read_notebook(tab.stored(:local, "notebook") else "").games[0].lens.measured[2]
  List.filled_by(flags.size, at => at + 1).filter(number => flags[number - 1])
}

test "a swipe up from a braid, the chart or a pin scrolls, and leaves the game as it was" {
  set_time_limit(2m)
  tab = open_on_phone(zuris_link())
  top = tab.bounding_box(stage()).y
  swipe(tab, each(on_braid(tab, 2, 29), on_chart(tab, 29), on_pin(tab)), 0.0, -200.0)
  expect tab.bounding_box(stage()).y < top - 100.0
  for _ in 0..2 {
    expect_zuris_game(tab)
    expect tab.is_visible("Who did 1–8?") and copied_by(tab, "Copy my game") == zuris_link()
    tab.reload()
  }
}

test "a scroll from the side of a pin, or at a slant, leaves the pin where it is" {
  (off_center, slant) = each((12.0, 0.0), (0.0, 50.0))
  tab = beginners_1.open_with_pins([10])
  tab.resize(390, 700)
  (x, y) = (edge_x(tab, 10) + off_center, y_of(tab, 0, 0.85))
  tab.finger_down(stage(), x, y)
  tab.finger_move(stage(), x + slant, y - 120.0)
  tab.finger_up()
  expect question(tab) == "Who did 11–48?"
}

test "after a scroll, a tap puts the lens down, and a sideways drag slides it" {
  tab = open_on_phone(zuris_link())
  spot = on_braid(tab, 2, 29)
  swipe(tab, spot, 0.0, -200.0)
  expect measured(tab).is_empty()
  tap(tab, spot)
  expect position(tab) == "Braid 3, crossing 30 of 48" and measured(tab) == [28, 29, 30, 31, 32]
  swipe(tab, spot, on_braid(tab, 2, 39).x - spot.x, 0.0)
  expect position(tab) == "Braid 3, crossing 40 of 48"
  expect measured(tab) == List.filled_by(15, at => 28 + at)
}

test "a scroll leaves the lens alone after the verdict too" {
  tab = open_on_phone(zuris_link())
  finish_zuris_game(tab)
  before = position(tab)
  swipe(tab, on_braid(tab, 0, 29), 0.0, -200.0)
  expect tab.count(css(".result")) == 1 and position(tab) == before
}

// All that's shown and saved of the game, with the state of its buttons.
fn everything(tab: BrowserTab) -> (Text, Text?) { (tab.screen(), tab.stored(:local, "notebook")) }

fn any_spot(tab: BrowserTab, edit rng: random.Rng) -> Spot {
  match rng.below(4) {
    0 => on_chart(tab, rng.below(40))
    1 => Spot { ..on_pin(tab), x: on_pin(tab).x + F64(rng.between(-13, 13)) }
    else => on_braid(tab, rng.below(3), rng.below(40))
  }
}

// The games are one that isn't saved yet, one with marks to undo and to redo, and a finished one.
test "a scroll changes nothing at any moment, wherever it starts and however it slants" {
  set_time_limit(5m)
  game = each(0..3)
  tab = open_on_phone(if game == 0 { seniors_77.address } else { zuris_link() })
  if game == 1 { press_all(tab, "up a n ctrl+z") }
  if game == 2 { finish_zuris_game(tab) }
  before = everything(tab)
  var rng = random.new(game)
  for _ in 0..12 {
    spot = any_spot(tab, edit rng)
    down = F64(rng.between(30, 120)) * if rng.chance(0.5) { 1.0 } else { -1.0 }
    tab.finger_down(spot.canvas, spot.x, spot.y)
    expect everything(tab) == before
    tab.finger_move(spot.canvas, spot.x + (rng.float() - 0.5) * 1.6 * down, spot.y + down)
    expect everything(tab) == before
    tab.finger_up()
    expect everything(tab) == before
  }
}

test "a sideways drag that the browser takes leaves the lens and the saved game as they were" {
  tab = open_on_phone(zuris_link())
  (before, spot) = (saved_text(tab), on_braid(tab, 2, 10))
  tab.finger_down(stage(), spot.x, spot.y)
  expect position(tab) == "Braid 2, crossing 8 of 40"
  for crossing in [20, 30] {
    tab.finger_move(stage(), on_braid(tab, 2, crossing).x, spot.y)
    expect position(tab) == "Braid 3, crossing {crossing + 1} of 48"
  }

  tab.cancel_touch()
  expect position(tab) == "Braid 2, crossing 8 of 40" and saved_text(tab) == before
}

test "a finger that's resting on a braid still taps after a key, or another tab's move" {
  set_time_limit(2m)
  (tab, other) = (open_on_phone(zuris_link()), open_game(address: seniors_77.address))
  spot = on_braid(tab, 2, 29)
  tab.finger_down(stage(), spot.x, spot.y)
  each(tab, other).press("right")
  wait(100ms)
  expect position(tab) == "Braid 2, crossing 9 of 40"
  tab.finger_up()
  expect position(tab) == "Braid 3, crossing 30 of 48"
}

// A browser may also take a touch that began sideways.
test "a finger taps and drags just as the mouse does, and leaves no trace if the browser takes it" {
  set_time_limit(5m)
  (phone, laptop) = (open_on_phone(zuris_link()), open_on_phone(zuris_link(), browser: "laptop"))
  var rng = random.new(each(1, 2))
  for _ in 0..16 {
    spot = any_spot(phone, edit rng)
    right = F64(rng.between(25, 60)) * if rng.chance(0.5) { 1.0 } else { -1.0 }
    (drags, is_taken) = (rng.chance(0.7), rng.chance(0.3))
    (x, y) = (spot.x + right, spot.y + (rng.float() - 0.5) * right)
    phone.finger_down(spot.canvas, spot.x, spot.y)
    if drags { phone.finger_move(spot.canvas, x, y) }
    if is_taken {
      phone.cancel_touch()
    } else {
      laptop.point_at(spot.canvas, spot.x, spot.y)
      laptop.pointer_down()
      if drags {
        laptop.point_at(spot.canvas, x, y)
        expect everything(phone) == everything(laptop)
      }

      laptop.pointer_up()
      phone.finger_up()
    }

    expect everything(phone) == everything(laptop)
  }
}

test "only the latest finger drags, and a canceled touch puts its pin back" {
  tab = beginners_1.open_with_pins([10])
  y = y_of(tab, 0, 0.85)
  tab.finger_down(stage(), edge_x(tab, 40), y, finger: 1)
  tab.finger_down(stage(), edge_x(tab, 10), y, finger: 2)
  tab.finger_move(stage(), edge_x(tab, 20), y, finger: 2)
  tab.finger_move(stage(), edge_x(tab, 35), y, finger: 1)
  expect question(tab) == "Who did 21–48?"
  tab.cancel_touch()
  expect question(tab) == "Who did 11–48?"
  tab.click("Undo")
  expect question(tab) == "Who did 1–48?"
}

test "wherever a pin is held, it goes as far as the finger does, unless the touch is canceled" {
  set_time_limit(3m)
  width = each(340, 1400)
  tab = open_game()
  tab.resize(width, 900)
  put_lens(tab, 1, 28)
  tab.press("m")
  track = track_of(tab, 1)
  var rng = random.new(width), pin = 28
  for _ in 0..20 {
    x = track.edges[pin] + F64(rng.between(-13, 13))
    y = y_of(tab, 1, 0.85) + F64(rng.between(-5, 5))
    goal = rng.between(4, 52)
    miss = (rng.float() - 0.5) * 0.5 * track.step

    // It overshoots first, since a browser doesn't report a finger's first few pixels.
    tab.finger_down(stage(), x, y)
    tab.finger_move(stage(), x + 60.0, y)
    tab.finger_move(stage(), x + track.edges[goal] - track.edges[pin] + miss, y)
    if rng.chance(0.3) {
      tab.cancel_touch()
    } else {
      tab.finger_up()
      pin = goal
    }

    expect question(tab) == "Who did {pin + 1}–56?"
  }
}
