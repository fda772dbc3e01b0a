// What the page tests share.
import test_tabs { BrowserTab, TestColor, css, open_blank_tab, wait }
import ./art/layout { tracks }
import ./rules/braid { Braider, Sample }
import ./rules/challenge { Challenge, ChallengeId }
import ./rules/game { Game }
import ./rules/rival { Reading, read_braid }

pub const first_id = ChallengeId { number: 1, level: :beginners }

// The address of Seniors no. 77, whose first braid is quick and fine.
pub const seniors_77 = "/?challenge=77&class=seniors"

// The tests look up what the page should show in this, which is the challenge that they open.
pub fn secrets() -> Challenge { Challenge(first_id) }

pub fn open_game(address: Str = "/", browser: Str = "tab") -> BrowserTab {
  tab = open_blank_tab(browser: browser)
  tab.resize(1400, 900)
  tab.visit(address)
  wait(100ms)
  tab
}

pub fn stage() -> Text { css(".stage") }

// Where the middle of a crossing is, on the stage and on the chart alike.
pub fn x_of(tab: BrowserTab, braid: Int, crossing: Int, id: ChallengeId = first_id) -> F64 {
  braids = Game(id).braids()
  tracks(braids, tab.bounding_box(stage()).width)[braid].middle_of(crossing)
}

// `depth` runs from 0 at the top of a braid's lane to 1 at its bottom.
pub fn y_of(tab: BrowserTab, braid: Int, depth: F64) -> F64 {
  tab.bounding_box(stage()).height / 3.0 * (F64(braid) + depth)
}

pub fn point_at_crossing(tab: BrowserTab, braid: Int, crossing: Int) {
  tab.point_at(stage(), x_of(tab, braid, crossing), y_of(tab, braid, 0.44))
}

pub fn put_lens(tab: BrowserTab, braid: Int, crossing: Int) {
  point_at_crossing(tab, braid, crossing)
  tab.pointer_down()
  tab.pointer_up()
}

pub fn position(tab: BrowserTab) -> Text { tab.texts(css(".position")).join("") }

pub fn initial_at(tab: BrowserTab, x: F64, y: F64) -> Text {
  initial_of(tab.color_at(stage(), x, y))
}

// Reads a color back as a student's initial, or as "?" if it's nobody's.
pub fn initial_of(color: TestColor) -> Text {
  match color {
    TestColor { r: 255, g: 211, b: 94, .. } => "A"
    TestColor { r: 127, g: 208, b: 255, .. } => "N"
    TestColor { r: 255, g: 143, b: 184, .. } => "Z"
    else => "?"
  }
}

// What the player's ribbon shows at each of these crossings.
pub fn ribbon(tab: BrowserTab, braid: Int, crossings: [Int]) -> Text {
  y = y_of(tab, braid, 0.85) + 5.5
  crossings.map(crossing => initial_at(tab, x_of(tab, braid, crossing), y)).join("")
}

// Gives the first braid to Amara, the second to Noor, and the third to Zuri up to a handover at its
// 21st crossing, where Amara takes over.
pub fn mark_everything(tab: BrowserTab) {
  put_lens(tab, 2, 20)
  for key in ["z", "m", "a", "up", "n", "up", "a"] { tab.press(key) }
}

// Marks each handover in `hands` on a braid that has none yet, and names every stretch.
pub fn mark_as(tab: BrowserTab, braid: Int, hands: [Braider]) {
  for at, braider in hands {
    if at > 0 and hands[at - 1] == braider { continue }
    put_lens(tab, braid, at)
    if at > 0 { tab.click("Mark handover") }
    tab.press(braider.initial().lower_ascii())
  }
}

// It pauses after each order, so that the next isn't taken for a double click.
pub fn ask_again_and_again(tab: BrowserTab, name: Str, times: Int) {
  for _ in 0..times {
    tab.click("Ask {name}")
    wait(600ms)
  }
}

// Plays a whole game, with one sample from each student at the first braid's setting.
pub fn finish_game(tab: BrowserTab) {
  for name in ["Amara", "Noor", "Zuri"] { tab.click("Ask {name}") }
  mark_everything(tab)
  tab.click("Hand in my answer")
}

// The samples that are ordered in that game.
pub fn finished_samples() -> List<Sample> {
  challenge = secrets()
  Braider.all.map(it => challenge.sample(it, challenge.braid(0).setting, Int(it)))
}

// What the rival should make of a braid in that game.
pub fn expected_reading(braid: Int) -> Reading {
  challenge = secrets()
  read_braid(finished_samples(), challenge.braid(braid))
}

pub fn press_all(tab: BrowserTab, keys: Str) {
  for key in keys.words() { tab.press(key) }
}

pub fn is_sure(tab: BrowserTab) -> Bool { tab.attribute("I'm sure", "aria-pressed") == "true" }

// Each student's figures in the legend, and what they rest on.
pub fn legend(tab: BrowserTab) -> List<Text> {
  [1, 2, 3].map(row => tab.texts(css(".guide:nth-child({row}) :is(b, .figures, .basis)")).join(" "))
}

// Ask everyone for quick and fine, measure braid 2, and give its first eight crossings to Zuri.
pub fn open_with_zuris_stretch() -> BrowserTab {
  tab = open_game(address: seniors_77)
  for name in ["Amara", "Noor", "Zuri"] { tab.click("Ask {name}") }
  press_all(tab, "down end home " + "right ".repeat(8) + "m left z")
  tab
}

// The link to that game once Zuri's stretch is sure, written out from the format in carry.stet.
pub fn zuris_link() -> Text {
  braids = [
    "0301010101" + "00".repeat(51),
    "1f" + "01".repeat(7) + "03" + "01".repeat(31),
    "02" + "00".repeat(47),
  ]
  "{seniors_77}&g={braids.join("")}010707101900009ab059c1"
}

// That game is on the table, with nothing to undo and no question over it.
pub fn expect_zuris_game(tab: BrowserTab) {
  expect tab.is_visible("2 of 5 left") and position(tab) == "Braid 2, crossing 8 of 40"
  expect legend(tab)[2] == "Zuri 217 g, 92.1%, −1.9° on 16 crossings"
  expect tab.is_disabled("Undo") and tab.count(css("dialog")) == 0
}

// From that game, this gives everything but Zuri's stretch to Amara, and hands in.
pub fn give_amara_the_rest(tab: BrowserTab) {
  press_all(tab, "end a up a down down a")
  tab.click("Hand in my answer")
}

// A tab visits an address without its host.
pub fn address_in(link: Str) -> Text {
  (origin, some(query)) = link.cut_text("/?") else panic("the link has no query")
  expect origin.starts_with("http")
  "/?{query}"
}

pub fn copied_by(tab: BrowserTab, button: Str) -> Text {
  tab.click(button)
  address_in(tab.copied() else panic("nothing was copied"))
}

pub fn notices(tab: BrowserTab) -> List<Text> { tab.texts(css(".toast > span")) }
