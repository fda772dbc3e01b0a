import random
import test_tabs { BrowserTab, css, wait }
import ../helpers/any_game { ask_again_and_again, open_game, position }
import ../helpers/beginners_1
import ../helpers/seniors_77
import ../rules/description { describe }

with test_tabs

test "a sample goes to the student who was asked, with its setting and its averages" {
  tab = open_game()
  tab.click("slow, fine")
  tab.click("Ask Noor")
  expect tab.texts(css(".noor .made")) == ["slow, fine"] and tab.count(css(".sample")) == 1
  expect tab.texts(css(".budget")) == ["5 of 6 left"]

  crossings = beginners_1.secrets()
    .sample(:noor, Setting { speed: :slow, thickness: :fine }, 0).braid.crossings
  tension = 200.0 + F64(crossings.sum(it => it.tension)) / 8.0
  spacing = 100.0 + F64(crossings.sum(it => it.spacing)) / 16.0
  drift = Measure.drift.show(F64(crossings.sum(it => it.drift)) / 8.0)
  expect tab.texts(css(".noor dd")) == ["{tension.to_fixed(0)} g", "{spacing.to_fixed(1)}%", drift]
  expect tab.count(css(".setting:has(:checked) .dots i")) == 1 and tab.count(css(".dots i")) == 1
}

test "every sample that was ordered is listed under its student, in order" {
  tab = open_game()
  for (setting, name) in [
    ("slow, fine", "Noor"), ("quick, thick", "Zuri"), ("steady, fine", "Noor"),
  ] {
    tab.click(setting)
    tab.click("Ask {name}")
  }

  expect Braider.all.map(it => tab.texts(css(".{it.name} .made")).join(" and "))
    == ["", "slow, fine and steady, fine", "quick, thick"]
}

test "the grid shows how each braid was made, and starts on the first" {
  tab = open_game()
  expect tab.is_checked(beginners_1.secrets().braid(0).setting.label())
  for index in 0..3 {
    tab.click(beginners_1.secrets().braid(index).setting.label())
    expect tab.texts(css(".setting:has(:checked)")) == ["Braid {index + 1}"]
  }
}

test "each challenge's grid starts on its own first braid" {
  tab = open_game()
  tab.click("New challenge")
  tab.click("Seniors")
  tab.click("slow, fine")
  tab.back()
  expect tab.is_checked("quick, medium")
}

test "the arrow keys leave the lens alone while they choose a sample's setting" {
  tab = open_game()
  tab.click("slow, fine")
  tab.press("right")
  expect tab.is_checked("slow, medium") and position(tab) == "Braid 1, crossing 3 of 48"
}

test "nobody can be asked once the samples have run out" {
  tab = open_game()
  ask_again_and_again(tab, "Zuri", 6)
  expect tab.texts(css(".budget")) == ["0 of 6 left"]
  expect Braider.all.all(braider => tab.is_disabled("Ask {braider.label}"))
}

test "a sample is drawn in its student's color" {
  tab = open_game()
  tab.click("Ask Noor")
  wait(2s)
  hair = tab.color_at(css(".noor canvas"), 40.0, 24.0)
  expect hair.a == 255 and hair.b > hair.r
}

test "each student's real habits are told after the verdict, when the orders stop" {
  tab = open_game()
  expect tab.count(css(".habits")) == 0 and tab.count(css(".student button")) == 3
  beginners_1.play_through(tab)
  expect tab.texts(css(".habits"))
    == Braider.all.map(it => describe(beginners_1.secrets().habits(it)))
  expect tab.count(css(".student button")) == 0
}

test "a double click spends one sample, and other orders still go through" {
  tab = open_game(address: seniors_77.address)
  tab.double_click("Ask Noor")
  expect tab.texts(css(".budget")) == ["4 of 5 left"]
  tab.click("Ask Zuri")
  expect tab.texts(css(".budget")) == ["3 of 5 left"]
  wait(1s)
  tab.click("Ask Zuri")
  expect tab.texts(css(".budget")) == ["2 of 5 left"]
  tab.reload()
  expect tab.texts(css(".budget")) == ["2 of 5 left"]
  expect Braider.all.map(it => tab.count(css(".{it.name} .sample"))) == [0, 1, 2]
}

fn press_somehow(tab: BrowserTab, button: Str, way: Int) {
  match way {
    0 => tab.click(button)
    1 => tab.double_click(button)
    2 => tab.tap(button)
    3 => tab.press_in(button, "enter")
    else => tab.press_in(button, "space")
  }
}

test "any press orders one sample, unless that same order was made in the last half second" {
  set_time_limit(3m)
  var rng = random.new(each(0..4)), ordered_at = Map<(Text, Text), Int>(), now = 0, left = 6
  tab = open_game()
  while left > 0 {
    name = ["Noor", "Zuri"][rng.below(2)]
    setting = if rng.below(4) == 0 { "slow, fine" } else { "quick, thick" }
    tab.click(setting)
    press_somehow(tab, "Ask {name}", rng.below(5))
    if ordered_at.get((name, setting)).map(then => now - then > 500) else true {
      ordered_at[(name, setting)] = now
      left -= 1
    }

    expect tab.texts(css(".budget")) == ["{left} of 6 left"]
    pause = [0, 0, 150, 450][rng.below(4)]
    wait(Duration.from_ms(pause))
    now += pause
  }
}

test "holding a key down orders once, however long it's held" {
  key = each("enter", "space")
  tab = open_game()
  tab.focus("Ask Noor")
  tab.key_down(key)
  for _ in 0..4 {
    wait(600ms)
    tab.key_repeat(key)
  }

  tab.key_up(key)
  expect tab.texts(css(".budget")) == ["5 of 6 left"]
}
