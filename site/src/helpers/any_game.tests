// What the page tests share, for whichever challenge a tab has open.
import test_tabs { BrowserTab, TestColor, css, open_blank_tab, wait }
import ../art/layout { Track, tracks }
import ../rules/braid { Braider }
import ../rules/challenge { ChallengeId, Level, Number }
import ../rules/game { Game }

// In a browser that has nothing saved, the bare address opens Beginners no. 1.
pub fn open_game(address: Str = "/", browser: Str = "tab") -> BrowserTab {
  tab = open_blank_tab(browser: browser)
  tab.resize(1400, 900)
  tab.visit(address)
  wait(100ms)
  tab
}

// Its touch screen is 390 by 800.
pub fn open_on_phone(address: Str, browser: Str = "tab") -> BrowserTab {
  tab = open_blank_tab(browser: browser)
  tab.add_touch_screen()
  tab.resize(390, 800)
  tab.visit(address)
  wait(100ms)
  tab
}

pub fn title(tab: BrowserTab) -> Text { tab.texts(css(".challenge")).join("") }

fn challenge_titled(title: Str) -> ChallengeId? {
  (label, number) = title.cut_text(", no. ")
  ChallengeId {
    number: try Number.of(try (try number).to_int()),
    level: try Level.all.first_where(level => level.label == label),
  }
}

pub fn stage() -> Text { css(".stage") }

// Where a braid's crossings lie, on the stage and on the chart alike.
pub fn track_of(tab: BrowserTab, braid: Int) -> Track {
  id = challenge_titled(title(tab)) else panic("no challenge is open")
  tracks(Game(id).braids(), tab.bounding_box(stage()).width)[braid]
}

pub fn x_of(tab: BrowserTab, braid: Int, crossing: Int) -> F64 {
  track_of(tab, braid).middle_of(crossing)
}

// Where a pin before this crossing of the first braid is, to within a pixel or two.
pub fn edge_x(tab: BrowserTab, crossing: Int) -> F64 {
  (x_of(tab, 0, crossing - 1) + x_of(tab, 0, crossing)) / 2.0
}

// `depth` runs from 0 at the top of a braid's lane to 1 at its bottom.
pub fn y_of(tab: BrowserTab, braid: Int, depth: F64) -> F64 {
  tab.bounding_box(stage()).height / 3.0 * (F64(braid) + depth)
}

pub fn point_at_crossing(tab: BrowserTab, braid: Int, crossing: Int) {
  tab.point_at(stage(), x_of(tab, braid, crossing), y_of(tab, braid, 0.44))
}

pub fn put_lens(tab: BrowserTab, braid: Int, crossing: Int) {
  point_at_crossing(tab, braid, crossing)
  tab.pointer_down()
  tab.pointer_up()
}

pub fn position(tab: BrowserTab) -> Text { tab.texts(css(".position")).join("") }

pub fn question(tab: BrowserTab) -> Text { tab.texts(css("#stretch")).join("") }

pub fn initial_at(tab: BrowserTab, x: F64, y: F64) -> Text {
  initial_of(tab.color_at(stage(), x, y))
}

// Reads a color back as a student's initial, or as "?" if it's nobody's.
pub fn initial_of(color: TestColor) -> Text {
  match color {
    TestColor { r: 255, g: 211, b: 94, .. } => "A"
    TestColor { r: 127, g: 208, b: 255, .. } => "N"
    TestColor { r: 255, g: 143, b: 184, .. } => "Z"
    else => "?"
  }
}

// What the player's ribbon shows at each of these crossings.
pub fn ribbon(tab: BrowserTab, braid: Int, crossings: [Int]) -> Text {
  y = y_of(tab, braid, 0.85) + 5.5
  crossings.map(crossing => initial_at(tab, x_of(tab, braid, crossing), y)).join("")
}

// Marks each handover in `hands` on a braid that has none yet, and names every stretch.
pub fn mark_as(tab: BrowserTab, braid: Int, hands: [Braider]) {
  for at, braider in hands {
    if at > 0 and hands[at - 1] == braider { continue }
    put_lens(tab, braid, at)
    if at > 0 { tab.click("Mark handover") }
    tab.press(braider.initial().lower_ascii())
  }
}

// The orders are at the setting that's picked, which starts as the first braid's.
pub fn ask_everyone(tab: BrowserTab) {
  for name in ["Amara", "Noor", "Zuri"] { tab.click("Ask {name}") }
}

// It pauses after each order, so that the next isn't taken for a double click.
pub fn ask_again_and_again(tab: BrowserTab, name: Str, times: Int) {
  for _ in 0..times {
    tab.click("Ask {name}")
    wait(600ms)
  }
}

pub fn press_all(tab: BrowserTab, keys: Str) {
  for key in keys.words() { tab.press(key) }
}

pub fn is_sure(tab: BrowserTab) -> Bool { tab.attribute("I'm sure", "aria-pressed") == "true" }

// Each student's figures in the legend, and what they rest on.
pub fn legend(tab: BrowserTab) -> List<Text> {
  [1, 2, 3].map(row => tab.texts(css(".guide:nth-child({row}) :is(b, .figures, .basis)")).join(" "))
}

// A tab visits an address without its host.
pub fn address_in(link: Str) -> Text {
  (origin, some(query)) = link.cut_text("/?") else panic("the link has no query")
  expect origin.starts_with("http")
  "/?{query}"
}

pub fn copied_by(tab: BrowserTab, button: Str) -> Text {
  tab.click(button)
  address_in(tab.copied() else panic("nothing was copied"))
}

pub fn notices(tab: BrowserTab) -> List<Text> { tab.texts(css(".toast > span")) }

pub fn link_notice(shown: Str) -> Text { "That link names no challenge. This is {shown} instead." }

// The samples, the lens, and the stretch that it's on.
pub fn progress(tab: BrowserTab) -> List<Text> {
  tab.texts(css(".budget, .made, .position, .average, #stretch, .name[aria-pressed=true]"))
}
