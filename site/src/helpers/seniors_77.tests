// Seniors no. 77. Braid 1 is quick and fine, with 56 crossings. Braid 2 is steady and thick, with
// 40, and braid 3 is slow and medium, with 48.
//
// "Zuri's game" is a game of it with a quick, fine sample from each student. Braid 2 is all
// measured, its 1–8 is surely Zuri's, and the lens is on its crossing 8.
import test_tabs { BrowserTab, css }
import ../rules/challenge { ChallengeId }
import ./any_game { ask_everyone, legend, open_game, position, press_all }

pub const id = ChallengeId { number: 77, level: :seniors }
pub const address = "/?challenge=77&class=seniors"

// Plays Zuri's game by hand, all but being sure of her stretch.
pub fn open_with_zuris_stretch() -> BrowserTab {
  tab = open_game(address: address)
  ask_everyone(tab)
  press_all(tab, "down end home " + "right ".repeat(8) + "m left z")
  tab
}

// The link to Zuri's game, written out from the format in carry.stet.
pub fn zuris_link() -> Text {
  braids = [
    "0301010101" + "00".repeat(51),
    "1f" + "01".repeat(7) + "03" + "01".repeat(31),
    "02" + "00".repeat(47),
  ]
  "{address}&g={braids.join("")}010707101900009ab059c1"
}

// Zuri's game is on the table, with nothing to undo and no question over it.
pub fn expect_zuris_game(tab: BrowserTab) {
  expect tab.is_visible("2 of 5 left") and position(tab) == "Braid 2, crossing 8 of 40"
  expect legend(tab)[2] == "Zuri 217 g, 92.1%, −1.9° on 16 crossings"
  expect tab.is_disabled("Undo") and tab.count(css("dialog")) == 0
}

// Moves the pin in Zuri's game so that her stretch is 1–10, which is two crossings too long.
pub fn lengthen_zuris_stretch(tab: BrowserTab) { press_all(tab, "right shift+right shift+right") }

// Gives everything but Zuri's stretch to Amara, and hands in. The lens has to begin on braid 2, and
// ends on braid 3.
pub fn finish_zuris_game(tab: BrowserTab) {
  press_all(tab, "end a up a down down a")
  tab.click("Hand in my answer")
}
