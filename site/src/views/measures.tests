import math
import test_tabs { BrowserTab, TestColor, css }
import ../helpers {
  finish_game, finished_samples, initial_of, open_game, position, put_lens, secrets, x_of,
}

with test_tabs

fn chart() -> Text { css(".chart") }

// Where a value belongs in a row whose scale has to hold all of `shown`.
fn height_of(tab: BrowserTab, row: Int, points: F64, shown: [F64], rows: F64 = 3.0) -> F64 {
  height = tab.bounding_box(chart()).height / rows
  (lowest, highest) = ((shown.min() else 0.0) - 1.0, (shown.max() else 0.0) + 1.0)
  height * F64(row) + 9.0 + (height - 18.0) * (highest - points) / (highest - lowest)
}

fn values(braid: Int, measure: Measure) -> List<F64> {
  secrets().braid(braid).crossings.map(crossing => F64(crossing.points(measure)))
}

fn has_dot(tab: BrowserTab, braid: Int, crossing: Int, measure: Measure) -> Bool {
  shown = values(braid, measure)
  y = height_of(tab, Int(measure), shown[crossing], shown)
  color = tab.color_at(chart(), x_of(tab, braid, crossing), y)
  color.a == 255 and color.r > 200
}

test "a crossing gets its three dots only once the lens has passed over it" {
  tab = open_game()
  put_lens(tab, 2, 10)
  for measure in Measure.all {
    expect has_dot(tab, 2, 12, measure) and not has_dot(tab, 2, 13, measure)
  }

  tab.press("end")
  for measure in Measure.all {
    expect [13, 25, 39].all(at => has_dot(tab, 2, at, measure)) and not has_dot(tab, 2, 7, measure)
  }
}

test "a sample's line is at its average, in its student's color" {
  tab = open_game()
  tab.click("Ask Noor")
  sample = secrets().sample(:noor, secrets().braid(0).setting, 0)
  for measure in Measure.all {
    mean = F64(sample.braid.crossings.sum(it => it.points(measure))) / 8.0
    y = height_of(tab, Int(measure), mean, values(0, measure) + [mean])
    color = tab.color_at(chart(), x_of(tab, 0, 30), y)
    expect color.a > 100 and color.b > 240 and color.r < 140
  }
}

test "the legend says which sample each line stands for, on the braid under the lens" {
  tab = open_game()
  tab.click("Ask Amara")
  tab.click("slow, fine")
  tab.click("Ask Zuri")
  expect tab.texts(css(".legend li:not(.bar)"))
    == ["Amara matching sample", "Noor no sample", "Zuri nearest is slow, fine"]
  put_lens(tab, 1, 3)
  expect tab.texts(css(".legend li:not(.bar)"))
    == ["Amara nearest is quick, medium", "Noor no sample", "Zuri matching sample"]
}

test "pressing on the chart moves the lens along its braid" {
  tab = open_game()
  put_lens(tab, 1, 3)
  tab.point_at(chart(), x_of(tab, 1, 40), 20.0)
  tab.pointer_down()
  tab.point_at(chart(), x_of(tab, 1, 44), 200.0)
  tab.pointer_up()
  expect position(tab) == "Braid 2, crossing 45 of 56"
}

test "a stretch's average is of its own crossings that have been measured" {
  tab = open_game()
  put_lens(tab, 2, 10)
  tab.press("m")
  put_lens(tab, 2, 30)
  tensions = values(2, :tension)
  mean = math.sum(tensions[10..13] + tensions[28..33]) / 8.0
  expect tab.texts(css(".average"))[0] == "stretch {(200.0 + mean).to_fixed(0)} g"

  // The bar spans the gap between measured crossings, and stops at the last of them.
  y = height_of(tab, 0, mean, tensions)
  expect tab.color_at(chart(), x_of(tab, 2, 20) + 5.0, y) is TestColor { r: 255, a: 102, .. }
  expect tab.color_at(chart(), x_of(tab, 2, 36) + 5.0, y).a == 0
}

// Whether Noor's line in the tension row is unbroken for a dozen pixels.
fn is_solid(tab: BrowserTab, braid: Int, mean: F64) -> Bool {
  (x, y) = (x_of(tab, braid, 30), height_of(tab, 0, mean, values(braid, :tension) + [mean]))
  [0.0, 3.0, 6.0, 9.0].all(offset => tab.color_at(chart(), x + offset, y).b > 240)
}

test "a sample's line is solid only on the braid that was made like it" {
  tab = open_game()
  tab.click("Ask Noor")
  sample = secrets().sample(:noor, secrets().braid(0).setting, 0)
  mean = F64(sample.braid.crossings.sum(it => it.tension)) / 8.0
  expect is_solid(tab, 0, mean)
  tab.press("down")
  expect not is_solid(tab, 1, mean)
}

test "before the verdict every dot is the same color, whoever made its crossing" {
  set_time_limit(2m)
  tab = open_game()
  for braid in 0..3 {
    put_lens(tab, braid, 0)
    tab.press("end")
    drifts = values(braid, :drift)
    for at, drift in drifts {
      color = tab.color_at(chart(), x_of(tab, braid, at), height_of(tab, 2, drift, drifts))
      expect color.a == 255 and color.r == 244 and color.g == 237 and color.b == 225
    }
  }
}

test "after the verdict every crossing has a dot, in its real braider's color" {
  set_time_limit(2m)
  tab = open_game()
  finish_game(tab)
  put_lens(tab, 1, 0)
  (challenge, drifts) = (secrets(), values(1, :drift))
  means = finished_samples().map(sample => F64(sample.braid.crossings.sum(it => it.drift)) / 8.0)
  for at in 5..56 by 5 {
    y = height_of(tab, 2, drifts[at], drifts + means, rows: 4.0)
    color = tab.color_at(chart(), x_of(tab, 1, at), y)
    expect initial_of(color) == challenge.hands(1)[at].initial()
  }
}
