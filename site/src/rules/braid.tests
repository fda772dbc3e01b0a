test "each measure is shown in its own unit" {
  expect Measure.tension.show(-14.0) == "186 g"
  expect Measure.spacing.show(9.0) == "104.5%"
  expect Measure.drift.show(12.0) == "+2.4°"
  expect Measure.drift.show(-12.0) == "−2.4°"
}

test "a drift that rounds to nothing has no sign" { expect Measure.drift.show(-0.1) == "0.0°" }

test "a scale's marks and a line's doubt are in their measure's unit too" {
  expect Measure.all.map(it => it.show_whole(-10)) == ["190 g", "95%", "−2°"]
  expect Measure.all.map(it => it.show_whole(0)) == ["200 g", "100%", "0°"]
  expect Measure.all.map(it => it.show_doubt(11.2)) == ["11.2 g", "5.6%", "2.2°"]
}

test "an average is of one measure, and needs a crossing" {
  crossings = [
    Crossing { tension: 1, spacing: 10, drift: -4 },
    Crossing { tension: 2, spacing: 30, drift: 0 },
  ]

  expect Measure.all.map(measure => average(crossings, measure))
    == [some(1.5), some(20.0), some(-2.0)]
  expect average([], :tension) is none
}
