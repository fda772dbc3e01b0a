import math
import test_tabs { BrowserTab, TestColor, css }
import ../art/chart { whisker_x }
import ../art/layout { root_x, tip_x }
import ../helpers/any_game {
  ask_everyone, initial_of, is_sure, legend, open_game, press_all, put_lens, x_of,
}
import ../helpers/beginners_1
import ../helpers/seniors_77 { open_with_zuris_stretch }
import ../rules/braid { Sample }
import ../rules/estimate { Estimate }

with test_tabs

fn chart() -> Text { css(".chart") }

// Where a value belongs in a row whose scale has to hold all of `shown`.
fn height_of(tab: BrowserTab, row: Int, points: F64, shown: [F64], rows: F64 = 3.0) -> F64 {
  height = tab.bounding_box(chart()).height / rows
  (lowest, highest) = ((shown.min() else 0.0) - 1.0, (shown.max() else 0.0) + 1.0)
  height * F64(row) + 9.0 + (height - 18.0) * (highest - points) / (highest - lowest)
}

fn values(braid: Int, measure: Measure) -> List<F64> {
  beginners_1.secrets().braid(braid).crossings.map(crossing => F64(crossing.points(measure)))
}

// What the rival would expect of a sample's student on a braid, from that sample alone.
fn predicted(sample: Sample, braid: Int, measure: Measure) -> F64 {
  Estimate([sample], sample.braider, measure)
    .forecast(beginners_1.secrets().braid(braid).setting).mean
}

// The two ends of that prediction's whisker, which its row's scale has to hold.
fn whisker_ends(sample: Sample, braid: Int, measure: Measure) -> List<F64> {
  setting = beginners_1.secrets().braid(braid).setting
  forecast = Estimate([sample], sample.braider, measure).forecast(setting)
  doubt = (forecast.variance - F64(setting.speed.wobble.pow(2))).sqrt()
  [forecast.mean - doubt, forecast.mean + doubt]
}

fn has_dot(tab: BrowserTab, braid: Int, crossing: Int, measure: Measure) -> Bool {
  shown = values(braid, measure)
  y = height_of(tab, Int(measure), shown[crossing], shown)
  color = tab.color_at(chart(), x_of(tab, braid, crossing), y)
  color.a == 255 and color.r > 200
}

test "a crossing gets its three dots only once the lens has passed over it" {
  tab = open_game()
  put_lens(tab, 2, 10)
  for measure in Measure.all {
    expect has_dot(tab, 2, 12, measure) and not has_dot(tab, 2, 13, measure)
  }

  tab.press("end")
  for measure in Measure.all {
    expect [13, 25, 39].all(at => has_dot(tab, 2, at, measure)) and not has_dot(tab, 2, 7, measure)
  }
}

test "a sample's line is at what it predicts, in its student's color" {
  tab = open_game()
  tab.click("Ask Noor")
  sample = beginners_1.secrets().sample(:noor, beginners_1.secrets().braid(0).setting, 0)
  for measure in Measure.all {
    mean = predicted(sample, 0, measure)
    y = height_of(tab, Int(measure), mean, values(0, measure) + whisker_ends(sample, 0, measure))
    color = tab.color_at(chart(), x_of(tab, 0, 30), y)
    expect color.a > 100 and color.b > 240 and color.r < 140
  }
}

test "a stretch's average is of its own crossings that have been measured" {
  tab = open_game()
  put_lens(tab, 2, 10)
  tab.press("m")
  put_lens(tab, 2, 30)
  tensions = values(2, :tension)
  mean = math.sum(tensions[10..13] + tensions[28..33]) / 8.0
  expect tab.texts(css(".average"))[0] == "stretch {(200.0 + mean).to_fixed(0)} g"

  // The bar spans the gap between measured crossings, and stops at the last of them.
  y = height_of(tab, 0, mean, tensions)
  expect tab.color_at(chart(), x_of(tab, 2, 20) + 5.0, y) is TestColor { r: 255, a: 102, .. }
  expect tab.color_at(chart(), x_of(tab, 2, 36) + 5.0, y).a == 0
}

// Whether Noor's line in the tension row is unbroken for a dozen pixels.
fn is_solid(tab: BrowserTab, braid: Int, sample: Sample) -> Bool {
  shown = values(braid, :tension) + whisker_ends(sample, braid, :tension)
  (x, y) = (x_of(tab, braid, 30), height_of(tab, 0, predicted(sample, braid, :tension), shown))
  [0.0, 3.0, 6.0, 9.0].all(offset => tab.color_at(chart(), x + offset, y).b > 240)
}

test "a sample's line is solid only on the braid that was made like it" {
  tab = open_game()
  tab.click("Ask Noor")
  sample = beginners_1.secrets().sample(:noor, beginners_1.secrets().braid(0).setting, 0)
  expect is_solid(tab, 0, sample)
  tab.press("down")
  expect not is_solid(tab, 1, sample)
}

test "a line's whisker reaches one standard deviation either side, and no further" {
  tab = open_game()
  tab.click("Ask Noor")
  tab.press("down")
  sample = beginners_1.secrets().sample(:noor, beginners_1.secrets().braid(0).setting, 0)
  x = whisker_x(tab.bounding_box(chart()).width, :noor)
  for measure in Measure.all {
    ends = whisker_ends(sample, 1, measure)
    heights = ends.map(end => height_of(tab, Int(measure), end, values(1, measure) + ends))

    // These are two pixels either side of each end, since a cap's edge blurs the one next to it.
    along = [heights[0] + 2.0, heights[0] - 2.0, heights[1] + 2.0, heights[1] - 2.0]
    expect along.map(y => initial_of(tab.color_at(chart(), x, y))).join("") == "?NN?"
  }
}

test "each row's scale has a mark level with a textbook crossing" {
  tab = open_game()
  x = root_x(tab.bounding_box(chart()).width) - 3.0
  for measure in Measure.all {
    y = height_of(tab, Int(measure), 0.0, values(0, measure))
    expect tab.color_at(chart(), x, y).a > 100 and tab.color_at(chart(), x, y + 4.0).a == 0
  }
}

test "before the verdict every dot is the same color, whoever made its crossing" {
  set_time_limit(2m)
  tab = open_game()
  for braid in 0..3 {
    put_lens(tab, braid, 0)
    tab.press("end")
    drifts = values(braid, :drift)
    for at, drift in drifts {
      color = tab.color_at(chart(), x_of(tab, braid, at), height_of(tab, 2, drift, drifts))
      expect color.a == 255 and color.r == 244 and color.g == 237 and color.b == 225
    }
  }
}

test "after the verdict every crossing has a dot, in its real braider's color" {
  set_time_limit(2m)
  tab = open_game()
  beginners_1.play_through(tab)
  put_lens(tab, 1, 0)
  (challenge, drifts) = (beginners_1.secrets(), values(1, :drift))
  ends = beginners_1.samples().flat_map(sample => whisker_ends(sample, 1, :drift))
  for at in 5..56 by 5 {
    y = height_of(tab, 2, drifts[at], drifts + ends, rows: 4.0)
    color = tab.color_at(chart(), x_of(tab, 1, at), y)
    expect initial_of(color) == challenge.hands(1)[at].initial()
  }
}

test "after the verdict the lines can be put at the real habits, at each braid's setting" {
  set_time_limit(2m)
  tab = open_game()
  beginners_1.play_through(tab)
  tab.click("Real habits")
  challenge = beginners_1.secrets()
  for braid in 0..3 {
    put_lens(tab, braid, 0)
    setting = challenge.braid(braid).setting
    for measure in Measure.all {
      centers = Braider.all.map(it => F64(challenge.habits(it).of(measure).center(setting)))
      ends = beginners_1.samples().flat_map(sample => whisker_ends(sample, braid, measure))
      shown = values(braid, measure) + ends + centers

      // Zuri's line is drawn last, so no other covers it.
      y = height_of(tab, Int(measure), centers[2], shown, rows: 4.0)
      x = tip_x(tab.bounding_box(chart()).width) - 2.0
      expect initial_of(tab.color_at(chart(), x, y)) == "Z"
    }
  }
}

// The initials of the students whose lines the legend shows as dashed.
fn dashed(tab: BrowserTab) -> Text {
  tab.texts(css(".legend li:has(.dashed) b")).map(name => name.first_bytes(1)).join("")
}

fn zuri(tab: BrowserTab) -> Text { legend(tab)[2] }

fn zuris_doubts(tab: BrowserTab) -> Text { tab.texts(css(".doubts"))[2] }

const zuri_by_her_sample = "Zuri 198 g, 100.9%, −1.4° on 8 crossings"
const zuri_when_sure = "Zuri 217 g, 92.1%, −1.9° on 16 crossings"

test "the lines allow for each braid's setting, and a stretch that isn't sure doesn't move them" {
  set_time_limit(2m)
  tab = open_game(address: seniors_77.address)
  ask_everyone(tab)
  expect dashed(tab) == ""
    and legend(tab) == [
      "Amara 186 g, 94.3%, −0.1° on 8 crossings",
      "Noor 203 g, 108.7%, +0.8° on 8 crossings",
      "Zuri 197 g, 101.3%, −2.2° on 8 crossings",
    ]

  tab.press("down")
  before = legend(tab)
  expect dashed(tab) == "ANZ" and before[2] == zuri_by_her_sample
  expect zuris_doubts(tab) == "± 11.2 g, 5.6%, 2.2°"
  press_all(tab, "end home " + "right ".repeat(8) + "m left z right s")
  expect legend(tab) == before and not is_sure(tab)
}

test "a sure stretch teaches its student's lines on every braid, until it's undone" {
  set_time_limit(2m)
  tab = open_with_zuris_stretch()
  on_braid_2 = legend(tab)
  tab.press("down")
  on_braid_3 = legend(tab)
  press_all(tab, "up home s")
  expect dashed(tab) == "AN" and legend(tab) == on_braid_2[..2] + [zuri_when_sure]
  expect zuris_doubts(tab) == "± 3.4 g, 1.7%, 0.7°"
  tab.press("down")
  expect dashed(tab) == "ANZ" and legend(tab)[..2] == on_braid_3[..2]
  expect zuri(tab) == "Zuri 212 g, 94.2%, −1.8° on 16 crossings"
  press_all(tab, "ctrl+z up")
  expect dashed(tab) == "ANZ" and legend(tab) == on_braid_2
  tab.press("ctrl+shift+z")
  tab.reload()
  expect zuri(tab) == zuri_when_sure
}

test "the lines follow a sure stretch as its pin is moved, and as it's cut and joined" {
  set_time_limit(2m)
  tab = open_with_zuris_stretch()
  press_all(tab, "s right shift+right shift+right")
  expect zuri(tab) == "Zuri 211 g, 94.4%, −1.6° on 18 crossings"
  press_all(tab, "left ".repeat(5) + "m")
  expect tab.is_visible("Who did 6–10?") and tab.is_disabled("I'm sure")
  expect zuri(tab) == "Zuri 215 g, 93.8%, −2.1° on 13 crossings"
  tab.press("m")
  expect tab.is_visible("Who did 1–10?") and tab.texts(css(".name[aria-pressed=true]")) == ["Zuri"]
  expect not is_sure(tab) and zuri(tab) == zuri_by_her_sample
}

test "another name takes a sure stretch's evidence away, and a wrong one misleads the lines" {
  set_time_limit(2m)
  tab = open_with_zuris_stretch()
  before = legend(tab)
  press_all(tab, "s z")
  expect is_sure(tab) and zuri(tab) == zuri_when_sure
  tab.press("a")
  expect not is_sure(tab) and legend(tab) == before
  tab.press("s")
  expect legend(tab)[0] == "Amara 216 g, 91.7%, −1.8° on 16 crossings"
  expect legend(tab)[1..] == before[1..]
}

test "with no samples, the lines learn from a sure stretch as it's measured" {
  tab = open_game(address: seniors_77.address)
  press_all(tab, "n s")
  expect legend(tab)
    == ["Amara no evidence", "Noor 197 g, 97.3%, −2.2° on 5 crossings", "Zuri no evidence"]
  tab.press("end")
  expect legend(tab)[1] == "Noor 201 g, 102.7%, −0.8° on 56 crossings"
}
