// What the page tests share.
import test_tabs { BrowserTab, open_blank_tab, wait }
import ./rules/challenge { Challenge, ChallengeId }

pub const first_id = ChallengeId { number: 1, level: :beginners }

// The tests look up what the page should show in this, which is the challenge that they open.
pub fn secrets() -> Challenge { Challenge(first_id) }

pub fn open_game() -> BrowserTab {
  tab = open_blank_tab()
  tab.resize(1400, 900)
  tab.visit("/")
  wait(100ms)
  tab
}
