// Beginners no. 1, which a test gets if it names no address. Its braids have 48, 56 and 40
// crossings.
import test_tabs { BrowserTab }
import ../rules/braid { Braider, Sample }
import ../rules/challenge { Challenge, first_challenge }
import ../rules/rival { Reading, read_braid }
import ./any_game { ask_everyone, open_game, put_lens }

// The tests look up what the page should show in this.
pub fn secrets() -> Challenge { Challenge(first_challenge) }

// The pins are before these crossings of the first braid, and the lens is on the last of them.
pub fn open_with_pins(crossings: [Int]) -> BrowserTab {
  tab = open_game()
  for crossing in crossings {
    put_lens(tab, 0, crossing)
    tab.press("m")
  }

  tab
}

// Gives the first braid to Amara, the second to Noor, and the third to Zuri up to a handover at its
// 21st crossing, where Amara takes over.
pub fn mark_everything(tab: BrowserTab) {
  put_lens(tab, 2, 20)
  for key in ["z", "m", "a", "up", "n", "up", "a"] { tab.press(key) }
}

pub fn play_through(tab: BrowserTab) {
  ask_everyone(tab)
  mark_everything(tab)
  tab.click("Hand in my answer")
}

// The samples that `ask_everyone` orders.
pub fn samples() -> List<Sample> {
  challenge = secrets()
  Braider.all.map(it => challenge.sample(it, challenge.braid(0).setting, Int(it)))
}

// What the rival should make of a braid, from those samples.
pub fn reading(braid: Int) -> Reading {
  challenge = secrets()
  read_braid(samples(), challenge.braid(braid))
}
