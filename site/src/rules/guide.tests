import ./braid { Braid, Speed, Thickness, average }

const middle = Setting { speed: :steady, thickness: :medium }

fn sample(braider: Braider, speed: Speed, thickness: Thickness, tension: Int) -> Sample {
  crossings = [Crossing { tension, spacing: 0, drift: 0 }]
  Sample { braider, braid: Braid { setting: Setting { speed, thickness }, crossings } }
}

test "a student who has given no sample has no guide" {
  expect guides_for([], middle).is_empty()
  expect guides_for([sample(:zuri, :slow, :fine, 5)], middle).map(it => it.braider) == [:zuri]
}

test "samples at the braid's own setting are used alone" {
  samples = [
    sample(:noor, :slow, :medium, 50),
    sample(:noor, :steady, :medium, 10),
    sample(:noor, :steady, :medium, 14),
    sample(:zuri, :steady, :medium, 90),
  ]

  guide = guides_for(samples, middle)[0]
  expect guide.is_exact
    and guide.settings == [middle]
    and average(guide.crossings, :tension) == 12.0
}

test "a notch off in both ways is nearer than two notches off in one" {
  samples = [
    sample(:noor, :quick, :fine, 10),
    sample(:noor, :steady, :medium, 20),
    sample(:noor, :slow, :thick, 30),
  ]

  expect guides_for(samples, Setting { speed: :slow, thickness: :fine })[0].settings == [middle]
}

test "samples that are equally near are taken together" {
  samples = [
    sample(:noor, :slow, :medium, 10),
    sample(:noor, :slow, :thick, 99),
    sample(:noor, :quick, :medium, 20),
  ]

  guide = guides_for(samples, middle)[0]
  expect not guide.is_exact and guide.settings.size == 2
  expect average(guide.crossings, :tension) == 15.0
}
