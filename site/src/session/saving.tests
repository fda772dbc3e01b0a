// Saving each move, and sharing a game among tabs.
import random
import test_tabs { css, wait }
import ../helpers/any_game {
  is_sure, legend, notices, open_game, point_at_crossing, position, press_all, progress, put_lens,
  ribbon, stage, x_of, y_of,
}
import ../helpers/saves { game_text, open_saved, save_unheard }
import ../helpers/seniors_77 { finish_zuris_game, zuris_link }

with test_tabs

test "a reload keeps the samples, the marks and the lens" {
  tab = open_game()
  tab.click("Ask Noor")
  put_lens(tab, 1, 30)
  for key in ["a", "m", "z"] { tab.press(key) }
  figures = tab.texts(css("dd"))
  tab.reload()
  wait(100ms)
  expect tab.is_visible("5 of 6 left") and tab.texts(css("dd")) == figures
  expect position(tab) == "Braid 2, crossing 31 of 56" and ribbon(tab, 1, [5, 50]) == "AZ"
}

test "a sample that's ordered while the lens is held isn't given back by a reload" {
  tab = open_game()
  point_at_crossing(tab, 0, 20)
  tab.pointer_down()
  tab.press_in("Ask Noor", "enter")
  tab.reload()
  expect tab.texts(css(".budget")) == ["5 of 6 left"]
}

// The second tab knows only what the first has saved.
test "every move is saved at once, even in the middle of a drag" {
  set_time_limit(3m)
  (tab, watcher) = (open_game(), open_game())
  var rng = random.new(1), is_down = false
  for _ in 0..40 {
    match rng.below(6) {
      0 => tab.press(["m", "a", "z", "down", "up", "shift+left", "ctrl+z"][rng.below(7)])
      1 if tab.is_enabled("Ask Noor") => tab.press_in("Ask Noor", "enter")
      2 if is_down => {
        tab.pointer_up()
        is_down = false
      }
      else => {
        tab.point_at(stage(), x_of(tab, 0, rng.below(48)), y_of(tab, rng.below(3), 0.85))
        if not is_down { tab.pointer_down() }
        is_down = true
      }
    }

    wait(100ms)
    expect progress(watcher) == progress(tab)
  }
}

test "a finished game is kept until 50 others have been played, and a look at one isn't play" {
  set_time_limit(5m)
  tab = open_game(address: zuris_link())
  finish_zuris_game(tab)
  for number in 1..=50 {
    tab.visit("/?challenge={number}&class=finalists")
    if number < 50 { tab.press("right") }
  }

  tab.visit(seniors_77.address)
  expect tab.texts(css(".result b")) == ["41", "81"]
  tab.visit("/?challenge=50&class=finalists")
  tab.press("right")
  tab.visit(seniors_77.address)
  expect tab.is_visible("5 of 5 left") and tab.count(css(".result")) == 0
  expect notices(tab).is_empty()
}

test "two tabs on one challenge share what's sure, and the lines that it gives" {
  (left, right) = (open_game(address: seniors_77.address), open_game(address: seniors_77.address))
  press_all(left, "n s")
  wait(100ms)
  expect is_sure(right) and legend(right)[1] == "Noor 197 g, 97.3%, −2.2° on 5 crossings"
  right.press("s")
  wait(100ms)
  expect not is_sure(left) and legend(left)[1] == "Noor no evidence"
}

test "two tabs on one challenge share its samples, and leave a third's alone" {
  set_time_limit(2m)
  (left, right) = (open_game(), open_game())
  other = open_game(address: "/?challenge=9&class=seniors")
  left.click("Ask Noor")
  other.click("Ask Amara")
  wait(100ms)
  right.click("Ask Zuri")
  wait(100ms)
  expect left.is_visible("4 of 6 left") and right.is_visible("4 of 6 left")
  other.reload()
  expect other.is_visible("4 of 5 left")
}

test "a tab that missed the verdict can't undo it" {
  tab = open_saved([game_text(4821, "null")])
  save_unheard(tab, [game_text(4821, `"lost"`)])
  tab.press("a")
  expect tab.texts(css(".result b")) == ["39", "86"]
  tab.reload()
  expect tab.texts(css(".result b")) == ["39", "86"]
}

test "a tab that missed some orders can't get those samples back" {
  tab = open_game(address: "/?challenge=4821&class=seniors")
  save_unheard(tab, [game_text(4821, "null")])
  tab.press("right")
  tab.reload()
  expect tab.is_visible("2 of 5 left")
}

test "a tab that missed another challenge's save keeps both that and its own move" {
  tab = open_saved([game_text(4821, "null")])
  save_unheard(tab, [game_text(4821, "null"), game_text(4822, `"won"`)])
  tab.click("Hand in my answer")
  tab.reload()
  expect tab.texts(css(".tally")) == ["Your recent games: 1 won, 0 drawn, 1 lost."]
}
