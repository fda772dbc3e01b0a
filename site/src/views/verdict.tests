import test_tabs { BrowserTab, TestColor, css, wait }
import ../art/hair { half_width_for, lay_locks }
import ../art/layout { tracks }
import ../helpers/any_game {
  ask_everyone, initial_at, legend, mark_as, open_game, position, press_all, put_lens, x_of, y_of,
}
import ../helpers/beginners_1
import ../helpers/saves { game_text, open_saved }
import ../helpers/seniors_77 {
  finish_zuris_game, lengthen_zuris_stretch, open_with_zuris_stretch, zuris_link,
}
import ../rules/braid { Braider }

with test_tabs

fn rival_score(braid: Int) -> Int {
  (truth, guesses) =
    (beginners_1.secrets().hands(braid).map(it => it), beginners_1.reading(braid).hands)
  List.filled_by(truth.size, at => truth[at] == guesses[at]).count(is_right => is_right)
}

test "the scores count the crossings that each side got right" {
  tab = open_game()
  beginners_1.play_through(tab)
  challenge = beginners_1.secrets()
  mine = [
    challenge.hands(0).count(it => it == :amara),
    challenge.hands(1).count(it => it == :noor),
    challenge.hands(2)[..20].count(it => it == :zuri)
      + challenge.hands(2)[20..].count(it => it == :amara),
  ]
  rivals = [0, 1, 2].map(rival_score)

  expect tab.texts(css(".scores tbody :is(th, td)")) == [
    "Braid 1", "{mine[0]}", "{rivals[0]}", "48",
    "Braid 2", "{mine[1]}", "{rivals[1]}", "56",
    "Braid 3", "{mine[2]}", "{rivals[2]}", "40",
    "In all", "{mine.sum()}", "{rivals.sum()}", "144",
  ]
  expect tab.texts(css(".result b")) == ["{mine.sum()}", "{rivals.sum()}"]
  expect tab.is_visible("The rival read it better.")
}

// Asks everyone in Beginners no. 1, and marks the first `right` crossings with their real braiders
// and all the rest with another.
fn play_for_score(tab: BrowserTab, right: Int) {
  ask_everyone(tab)

  challenge = beginners_1.secrets()
  var done = 0
  for braid in 0..3 {
    var hands = challenge.hands(braid).map(it => it)
    for edit braider in hands {
      if done >= right { braider = Braider.all[(Int(braider) + 1) % 3] }
      done += 1
    }

    mark_as(tab, braid, hands)
  }

  tab.click("Hand in my answer")
}

test "one crossing wins, draws or loses a game, and it's saved that way" {
  set_time_limit(3m)
  (lead, headline, tally) = each(
    (1, "You out-read the rival!", "1 won, 0 drawn, 0 lost"),
    (0, "A dead heat.", "0 won, 1 drawn, 0 lost"),
    (-1, "The rival read it better.", "0 won, 0 drawn, 1 lost"),
  )

  tab = open_game()
  rival = [0, 1, 2].sum(rival_score)
  play_for_score(tab, rival + lead)
  for is_reloaded in [false, true] {
    if is_reloaded { tab.reload() }
    expect tab.texts(css(".result b")) == ["{rival + lead}", "{rival}"] and tab.is_visible(headline)
    expect tab.texts(css(".tally")) == ["Your recent games: {tally}."]
  }
}

test "the true answer gets every crossing, and wins" {
  set_time_limit(2m)
  tab = open_game()
  play_for_score(tab, 144)
  expect tab.texts(css(".result b")) == ["144", "{[0, 1, 2].sum(rival_score)}"]
  expect tab.is_visible("Every crossing right!")
  expect tab.texts(css(".tally")) == ["Your recent games: 1 won, 0 drawn, 0 lost."]
}

test "even the true answer is practice without samples" {
  set_time_limit(2m)
  tab = open_game()
  challenge = beginners_1.secrets()
  for braid in 0..3 { mark_as(tab, braid, challenge.hands(braid)) }
  tab.click("Hand in my answer")
  expect tab.texts(css(".result :is(h2, b)")) == ["A practice game.", "144", "30"]
  expect tab.texts(css(".tally")) == ["Your recent games: 0 won, 0 drawn, 0 lost."]
}

const practice_warning =
  "This would be a practice game. To count, it needs samples from at least two students."

fn give_everything_to(tab: BrowserTab, key: Str) {
  for step in [key, "down", key, "down", key] { tab.press(step) }
}

test "a win over a rival that has seen no samples is practice, and isn't in the tally" {
  tab = open_game(address: seniors_77.address)
  expect not tab.is_visible(practice_warning)
  give_everything_to(tab, "n")
  expect tab.is_visible(practice_warning)
  tab.click("Hand in my answer")
  for is_reloaded in [false, true] {
    if is_reloaded { tab.reload() }
    expect tab.texts(css(".tally")) == ["Your recent games: 0 won, 0 drawn, 0 lost."]
    expect tab.texts(css(".result :is(h2, b)")) == ["A practice game.", "57", "33"]
    expect tab.has_text(css(".result"), "with samples from fewer than two students")
  }
}

test "a game counts once it has samples from two students, and not for two from one" {
  (names, result, lost) = each(
    ("Noor", "A practice game. 33 53", 0),
    ("Noor Noor", "A practice game. 33 53", 0),
    ("Noor Zuri", "The rival read it better. 33 82", 1),
  )

  tab = open_game(address: seniors_77.address)
  for name in names.words() {
    tab.click("Ask {name}")
    wait(1s)
  }

  give_everything_to(tab, "a")
  expect tab.is_visible(practice_warning) == (lost == 0)
  tab.click("Hand in my answer")
  expect tab.texts(css(".result :is(h2, b)")).join(" ") == result
    and tab.count(css(".why")) == 1 - lost
  expect tab.texts(css(".tally")) == ["Your recent games: 0 won, 0 drawn, {lost} lost."]
}

test "a finished game stays finished, and is counted once" {
  tab = open_game()
  beginners_1.play_through(tab)
  scores = tab.texts(css(".result b"))
  tab.reload()
  tab.press("right")
  expect tab.texts(css(".result b")) == scores and scores.size == 2
  expect tab.is_visible("Your recent games: 0 won, 0 drawn, 1 lost.")
}

test "the tally counts each outcome among the saved games, and not one that's unfinished" {
  outcomes = [`"won"`, `"drawn"`, "null", `"won"`, `"drawn"`, `"won"`, `"lost"`]
  tab = open_saved(List.filled_by(7, i => game_text(4815 + i, outcomes[i])))
  expect tab.texts(css(".tally")) == ["Your recent games: 3 won, 2 drawn, 1 lost."]
}

test "an answer with a gap isn't taken, and the lens goes to the gap" {
  tab = open_game()
  put_lens(tab, 1, 40)
  for key in ["n", "m", "up", "a"] { tab.press(key) }
  tab.click("Hand in my answer")
  expect position(tab) == "Braid 2, crossing 49 of 56" and tab.count(css(".scores")) == 0
  expect tab.has_text(css(".toast"), "Every stretch needs a name first.")
}

test "a gap in the last braid is found too" {
  tab = open_game()
  for key in ["a", "down", "a"] { tab.press(key) }
  tab.click("Hand in my answer")
  expect position(tab) == "Braid 3, crossing 21 of 40" and tab.count(css(".scores")) == 0
}

test "a double click hands in the answer, and doesn't go on to the next hairstyle" {
  tab = open_game()
  beginners_1.mark_everything(tab)
  tab.double_click("Hand in my answer")
  expect tab.count(css(".result")) == 1 and tab.is_visible("Beginners, no. 1")
}

test "no key changes the score afterward" {
  tab = open_game()
  beginners_1.play_through(tab)
  before = tab.texts(css(".result b"))
  for key in ["z", "m", "shift+right", "ctrl+z"] { tab.press(key) }
  expect tab.texts(css(".result b")) == before and before.size == 2
}

test "the pins are gone afterward, so neither a key nor a press takes hold of one" {
  tab = open_game()
  beginners_1.play_through(tab)
  put_lens(tab, 2, 30)
  tab.press("shift+right")
  expect position(tab) == "Braid 3, crossing 31 of 40"
  tab.point_at(css(".stage"), x_of(tab, 2, 20), y_of(tab, 2, 0.85))
  tab.pointer_down()
  tab.point_at(css(".stage"), x_of(tab, 2, 25), y_of(tab, 2, 0.85))
  expect position(tab) == "Braid 3, crossing 26 of 40"
}

// Hair is shaded, so this goes by its hue.
fn whose_dye(color: TestColor) -> Braider? {
  if color.b > color.r { return :noor }
  if color.b > color.g { return :zuri }
  if color.g * 100 > color.r * 66 { :amara } else { none }
}

// The fourth crossing of a student's first turn.
fn well_inside(hands: [Braider], braider: Braider) -> Int {
  3 + (hands.find(braider) else panic("everyone has a turn"))
}

test "the hair is dyed in its real braiders' colors, but only after the verdict" {
  set_time_limit(2m)
  tab = open_game()
  hands = beginners_1.secrets().hands(2).map(it => it)
  (hair, y) = (css(".hair"), y_of(tab, 2, 0.44))
  noor_x = x_of(tab, 2, well_inside(hands, :noor))
  expect whose_dye(tab.color_at(hair, noor_x, y)) != :noor

  tab.set_frame_rate(4)
  beginners_1.play_through(tab)
  wait(3s)
  for braider in Braider.all {
    expect whose_dye(tab.color_at(hair, x_of(tab, 2, well_inside(hands, braider)), y)) == braider
  }
}

test "with reduced motion, the hair is dyed to its tips at once" {
  tab = open_game()
  tab.set_reduced_motion(true)
  beginners_1.play_through(tab)
  expect whose_dye(tab.color_at(css(".hair"), x_of(tab, 2, 34), y_of(tab, 2, 0.44))) == :noor
}

test "before the verdict all the hair is chestnut, even when it's been marked rightly" {
  set_time_limit(2m)
  tab = open_game()
  challenge = beginners_1.secrets()
  for braid in 0..3 { mark_as(tab, braid, challenge.hands(braid)) }
  laid = tracks([0, 1, 2].map(it => challenge.braid(it)), tab.bounding_box(css(".hair")).width)
  for braid in 0..3 {
    track = laid[braid]
    crossings = challenge.braid(braid).crossings
    for lock in lay_locks(crossings, track, y_of(tab, braid, 0.44), half_width_for(track)) {
      // Chestnut's shine is its yellowest shade, and the body of Amara's dye is yellower.
      color =
        tab.color_at(css(".hair"), lock.center.x, lock.center.y + lock.side * lock.half_width / 2.0)
      expect color.a == 255 and color.b < color.g and color.g * 100 < color.r * 70
    }
  }
}

// What the page says at every fourth crossing, apart from which name is pressed.
fn screens_when_marked(guess: fn(Braider) -> Braider) -> List<Text> {
  tab = open_game(browser: guess(:amara).name)
  challenge = beginners_1.secrets()
  ask_everyone(tab)

  var screens = List<Text>()
  for braid in 0..3 {
    mark_as(tab, braid, challenge.hands(braid).map(guess))
    for at in 0..challenge.hands(braid).size by 4 {
      put_lens(tab, braid, at)
      screens.push(tab.screen().replace(", on]", "]").replace(", off]", "]"))
    }
  }

  screens
}

test "until it's handed in, the page says the same of the true answer and of a wrong one" {
  set_time_limit(3m)
  right = screens_when_marked(it => it)
  expect right.size == 36 and right[35].contains("Every crossing has a name")
  expect screens_when_marked(it => Braider.all[(Int(it) + 1) % 3]) == right
}

test "each ribbon shows its side's right answers, and dims the wrong ones" {
  set_time_limit(2m)
  tab = open_game()
  beginners_1.play_through(tab)
  (truth, rivals) = (beginners_1.secrets().hands(1).map(it => it), beginners_1.reading(1).hands)
  y = y_of(tab, 1, 0.85)
  for at in 0..56 by 3 {
    x = x_of(tab, 1, at)
    expect initial_at(tab, x, y - 12.0) == if truth[at] == :noor { "N" } else { "?" }
    expect initial_at(tab, x, y + 2.0)
      == if truth[at] == rivals[at] { truth[at].initial() } else { "?" }
  }
}

test "the lens tells who made a crossing, what each side said, and the rival's odds" {
  tab = open_game()
  beginners_1.play_through(tab)
  (truth, reading) = (beginners_1.secrets().hands(1).map(it => it), beginners_1.reading(1))
  at = well_inside(truth, :zuri)
  put_lens(tab, 1, at)
  favorite = reading.hands[at]
  percent = (reading.odds[at].max() else 0.0) * 100.0
  expect tab.texts(css(".judgment b")) == ["Zuri", "Noor", favorite.label]
  expect tab.texts(css(".odds dd")) == ["{favorite.label} {percent.to_fixed(0)}%"]
}

// Without samples the rival says Amara, so all three names differ here.
test "the lens doesn't mix up the truth with either side's answer" {
  tab = open_game()
  beginners_1.mark_everything(tab)
  tab.click("Hand in my answer")
  put_lens(tab, 1, 15)
  expect tab.texts(css(".judgment li"))
    == ["Braided by Zuri", "You said Noor", "The rival said Amara"]
}

test "the rival's odds are rounded, so they can say 100% and be wrong" {
  tab = open_game(address: zuris_link())
  finish_zuris_game(tab)
  expect tab.texts(css(".scores tbody :is(th, td)")) == [
    "Braid 1", "9", "54", "56",
    "Braid 2", "24", "16", "40",
    "Braid 3", "8", "11", "48",
    "In all", "41", "81", "144",
  ]

  put_lens(tab, 2, 4)
  expect position(tab) == "Braid 3, crossing 5 of 48"
  expect tab.texts(css(".judgment li"))
    == ["Braided by Noor", "You said Amara", "The rival said Zuri"]
  expect tab.texts(css(".odds dd")) == ["Zuri 100%"]
}

test "the chart's last row gives most of each column to the rival's favorite" {
  set_time_limit(2m)
  tab = open_game()
  beginners_1.play_through(tab)
  reading = beginners_1.reading(0)
  y = tab.bounding_box(css(".chart")).height * 7.0 / 8.0
  for at in 0..48 by 4 {
    if reading.odds[at].all(chance => chance < 0.6) { continue }
    expect whose_dye(tab.color_at(css(".chart"), x_of(tab, 0, at), y)) == reading.hands[at]
  }
}

test "being sure changes neither score, and the verdict says how much of it was right" {
  set_time_limit(2m)
  (keys, lessons) =
    each(("", List<Text>()), ("s", ["You were sure of 10 crossings, and 8 were right."]))
  tab = open_with_zuris_stretch()
  press_all(tab, keys)
  expect tab.count(css(".lesson")) == 0 and not tab.is_visible("Real habits")
  lengthen_zuris_stretch(tab)
  finish_zuris_game(tab)
  press_all(tab, "up home")
  before = legend(tab)
  for is_reloaded in [false, true] {
    if is_reloaded { tab.reload() }
    press_all(tab, "s ctrl+z")
    expect tab.texts(css(".result b")) == ["39", "81"] and tab.texts(css(".lesson")) == lessons
    expect legend(tab) == before and not tab.is_visible("I'm sure")
  }
}

test "after the verdict the legend switches from the estimate to the real habits, and back" {
  set_time_limit(2m)
  tab = open_with_zuris_stretch()
  tab.press("s")
  lengthen_zuris_stretch(tab)
  finish_zuris_game(tab)
  press_all(tab, "up home")
  estimate = legend(tab)
  expect estimate[2] == "Zuri 211 g, 94.4%, −1.6° on 18 crossings"
  tab.click("Real habits")
  expect tab.count(css(".dashed, .doubts")) == 0
    and legend(tab) == [
      "Amara 189 g, 101.0%, +1.4° her real habits",
      "Noor 204 g, 97.5%, −3.8° her real habits",
      "Zuri 215 g, 90.0%, −1.2° her real habits",
    ]

  tab.click("Your estimate")
  expect legend(tab) == estimate
}

test "each game's lines start as the estimate, whatever the last one showed" {
  set_time_limit(2m)
  tab = open_game()
  beginners_1.play_through(tab)
  tab.click("Real habits")
  tab.click("Another hairstyle")
  expect legend(tab) == ["Amara no evidence", "Noor no evidence", "Zuri no evidence"]
  give_everything_to(tab, "a")
  tab.click("Hand in my answer")
  expect tab.texts(css(".switch [aria-pressed=true]")) == ["Your estimate"]
}

test "a sure stretch is no sample, and after the verdict all of it counts" {
  set_time_limit(2m)
  tab = open_game(address: seniors_77.address)
  press_all(tab, "n s end down z s down n")
  expect tab.is_visible(practice_warning) and legend(tab)[2].ends_with("on 3 crossings")
  tab.click("Hand in my answer")
  expect tab.texts(css(".result :is(h2, b)")) == ["A practice game.", "65", "33"]
  expect tab.is_visible("You were sure of 96 crossings, and 36 were right.")
  expect tab.texts(css(".tally")) == ["Your recent games: 0 won, 0 drawn, 0 lost."]
  expect legend(tab)[0] == "Amara no evidence" and legend(tab)[2].ends_with("on 40 crossings")
  tab.click("Real habits")
  expect legend(tab).all(it => it.ends_with("her real habits"))
}

test "a sure stretch keeps its rule after the verdict, above the player's ribbon" {
  tab = open_game()
  beginners_1.mark_everything(tab)
  put_lens(tab, 2, 0)
  tab.press("s")
  tab.click("Hand in my answer")
  y = y_of(tab, 2, 0.85) - 16.0
  expect [19, 21].map(at => tab.color_at(css(".stage"), x_of(tab, 2, at), y).a) == [255, 0]
}
