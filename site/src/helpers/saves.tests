// Saved texts that are written out by hand, and ways to plant them and read them back.
import test_tabs { BrowserTab }
import ./any_game { open_game }

// A saved game of Seniors, in the form that was first published. Its marks fit no. 4821.
pub fn game_text(number: Int, outcome: Str) -> Text {
  measured = [48, 40, 56].map(size => List.filled(size, true))
  """
    \{"id": \{"number": {number}, "level": "seniors"},
    "orders": [
      \{"braider": "noor", "setting": \{"speed": "steady", "thickness": "medium"}},
      \{"braider": "zuri", "setting": \{"speed": "slow", "thickness": "thick"}},
      \{"braider": "amara", "setting": \{"speed": "slow", "thickness": "thick"}}],
    "markings": [
      \{"size": 48, "stretches": [\{"start": 0, "braider": "amara"}, \{"start": 9, "braider": "zuri"}]},
      \{"size": 40, "stretches": [\{"start": 0, "braider": "noor"}]},
      \{"size": 56, "stretches": [\{"start": 0, "braider": "zuri"}]}],
    "lens": \{"braid": 2, "crossing": 10, "measured": {measured}},
    "outcome": {outcome}}
    """
}

pub fn notebook_of(games: [Text]) -> Text { `{"pages": [` + games.join(",") + "]}" }

pub fn open_saved(games: [Text]) -> BrowserTab {
  tab = open_game()
  tab.store(:local, "notebook", notebook_of(games))
  tab.visit("/")
  tab
}

// A tab that's frozen, or in the back/forward cache, doesn't hear of other tabs' saves.
pub fn save_unheard(tab: BrowserTab, games: [Text]) {
  tab.store(:local, "notebook", notebook_of(games), is_heard: false)
}

pub fn saved_text(tab: BrowserTab) -> Text {
  tab.stored(:local, "notebook") else panic("none is saved")
}
