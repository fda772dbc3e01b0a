// Games that earlier versions saved. Their texts are written out by hand, and have to stay so.
import test_tabs { css }
import ../helpers/any_game { is_sure, legend, notices, position, title }
import ../helpers/saves { game_text, open_saved }

with test_tabs

// These figures are what that version showed, so they don't come from today's code.
test "a game that the first version saved has the same samples, hairstyle and scores" {
  tab = open_saved([game_text(4821, `"lost"`)])
  expect title(tab) == "Seniors, no. 4821" and position(tab) == "Braid 3, crossing 11 of 56"
  expect tab.texts(css(".here")) == ["219 g", "84.0%", "+1.6°", "Noor 98%"]
  expect tab.texts(css(".sample dd")) == [
    "180 g", "86.4%", "+5.4°",
    "209 g", "92.4%", "−0.9°",
    "198 g", "96.9%", "+2.4°",
  ]
  expect tab.texts(css(".scores tbody :is(th, td)")) == [
    "Braid 1", "5", "39", "48",
    "Braid 2", "9", "36", "40",
    "Braid 3", "25", "11", "56",
    "In all", "39", "86", "144",
  ]
}

test "a game that an earlier version saved as won with no samples is practice, with its scores" {
  markings = [56, 40, 48].map(
    size => `{"size": ` + "{size}" + `, "stretches": [{"start": 0, "braider": "noor"}]}`
  )
  measured = [56, 40, 48].map(size => List.filled(size, true))
  tab = open_saved([
    """
      \{"id": \{"number": 77, "level": "seniors"}, "orders": [], "markings": [{markings.join(",")}],
      "lens": \{"braid": 0, "crossing": 2, "measured": {measured}}, "outcome": "won"}
      """,
  ])
  expect tab.texts(css(".result :is(h2, b)")) == ["A practice game.", "57", "33"]
  expect tab.texts(css(".tally")) == ["Your recent games: 0 won, 0 drawn, 0 lost."]
}

// Seniors no. 77 with a sample from everyone, as it was saved before a stretch could be sure. The
// marks and the figures in these tests are that version's own.
fn saved_before_sureness(rest: Str, lens: Str, measured: [List<Bool>], outcome: Str) -> Text {
  """
    \{"id": \{"number": 77, "level": "seniors"},
    "orders": [
      \{"braider": "amara", "setting": \{"speed": "quick", "thickness": "fine"}},
      \{"braider": "noor", "setting": \{"speed": "quick", "thickness": "fine"}},
      \{"braider": "zuri", "setting": \{"speed": "quick", "thickness": "fine"}}],
    "markings": [
      \{"size": 56, "stretches": [\{"start": 0{rest}}]},
      \{"size": 40, "stretches": [\{"start": 0, "braider": "zuri"}, \{"start": 8{rest}}]},
      \{"size": 48, "stretches": [\{"start": 0{rest}}]}],
    "lens": \{{lens}, "measured": {measured}}{outcome}}
    """
}

test "a game that was saved before sureness opens whole, with nothing sure" {
  measured = [List.filled_by(56, at => at < 5), List.filled(40, true), List.filled(48, false)]
  tab = open_saved([saved_before_sureness("", `"braid": 1, "crossing": 7`, measured, "")])
  expect notices(tab).is_empty() and tab.is_visible("2 of 5 left")
  expect tab.is_visible("Who did 1–8?") and tab.texts(css(".name[aria-pressed=true]")) == ["Zuri"]
  expect not is_sure(tab) and legend(tab)[2] == "Zuri 198 g, 100.9%, −1.4° on 8 crossings"
  tab.press("s")
  tab.reload()
  expect notices(tab).is_empty() and is_sure(tab)
}

test "one that was finished keeps its scores and its place in the tally, and has no lesson" {
  measured = [56, 40, 48].map(size => List.filled(size, true))
  tab = open_saved([
    saved_before_sureness(
      `, "braider": "amara"`,
      `"braid": 2, "crossing": 10`,
      measured,
      `, "outcome": "lost"`,
    ),
  ])
  expect notices(tab).is_empty() and tab.texts(css(".result b")) == ["41", "81"]
  expect tab.texts(css(".tally")) == ["Your recent games: 0 won, 0 drawn, 1 lost."]
  expect not tab.screen().contains("sure of")
}
