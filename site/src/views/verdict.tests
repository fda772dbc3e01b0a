import test_tabs { css }
import ../helpers { expected_reading, finish_game, open_game, position, put_lens, secrets }

with test_tabs

fn rival_score(braid: Int) -> Int {
  (truth, guesses) = (secrets().hands(braid).map(it => it), expected_reading(braid).hands)
  List.filled_by(truth.size, at => truth[at] == guesses[at]).count(is_right => is_right)
}

test "the scores count the crossings that each side got right" {
  tab = open_game()
  finish_game(tab)
  challenge = secrets()
  mine = [
    challenge.hands(0).count(it => it == :amara),
    challenge.hands(1).count(it => it == :noor),
    challenge.hands(2)[..20].count(it => it == :zuri)
      + challenge.hands(2)[20..].count(it => it == :amara),
  ]
  rivals = [0, 1, 2].map(rival_score)

  expect tab.texts(css(".scores tbody :is(th, td)")) == [
    "Braid 1", "{mine[0]}", "{rivals[0]}", "48",
    "Braid 2", "{mine[1]}", "{rivals[1]}", "56",
    "Braid 3", "{mine[2]}", "{rivals[2]}", "40",
    "In all", "{mine.sum()}", "{rivals.sum()}", "144",
  ]
  expect tab.texts(css(".result b")) == ["{mine.sum()}", "{rivals.sum()}"]
  expect tab.is_visible("The rival read it better.")
}

test "an answer with a gap isn't taken, and the lens goes to the gap" {
  tab = open_game()
  put_lens(tab, 1, 40)
  for key in ["n", "m", "up", "a"] { tab.press(key) }
  tab.click("Hand in my answer")
  expect position(tab) == "Braid 2, crossing 49 of 56" and tab.count(css(".scores")) == 0
  expect tab.has_text(css(".toast"), "Every stretch needs a name first.")
}

test "no key changes the score afterward" {
  tab = open_game()
  finish_game(tab)
  before = tab.texts(css(".result b"))
  for key in ["z", "m", "shift+right", "ctrl+z"] { tab.press(key) }
  expect tab.texts(css(".result b")) == before and before.size == 2
}
