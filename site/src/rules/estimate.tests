import ./braid { Crossing, Speed }

const middle = Setting { speed: :steady, thickness: :medium }

fn at_speed(speed: Speed) -> Setting { Setting { speed, thickness: :medium } }

fn sample(braider: Braider, setting: Setting, tension: Int, count: Size) -> Sample {
  crossings = List.filled(count, Crossing { tension, spacing: 0, drift: 0 })
  Sample { braider, braid: Braid { setting, crossings } }
}

test "with no sample of her own, a student is expected to be like the textbook" {
  forecast = Estimate([sample(:zuri, middle, 30, 8)], :noor, :tension).forecast(middle)
  expect forecast == Forecast { mean: 0.0, variance: 14.0 * 14.0 + 10.0 * 10.0 }
}

test "one sample gives the textbook formula for a normal mean" {
  forecast = Estimate([sample(:noor, middle, 30, 8)], :noor, :tension).forecast(middle)
  precision = 1.0 / 196.0 + 8.0 / 100.0
  expect forecast.mean.is_near(30.0 * (8.0 / 100.0) / precision, 1e-9)
  expect forecast.variance.is_near(1.0 / precision + 100.0, 1e-9)
}

test "a sample says less about a setting that's far from its own" {
  estimate =
    Estimate([sample(:noor, Setting { speed: :steady, thickness: :fine }, 30, 8)], :noor, :tension)
  near = estimate.forecast(Setting { speed: :steady, thickness: :fine })
  far = estimate.forecast(Setting { speed: :steady, thickness: :thick })
  expect far.variance > near.variance + 30.0
}

test "long samples at two speeds foretell the third" {
  samples = [sample(:noor, at_speed(:slow), 10, 2000), sample(:noor, at_speed(:steady), 16, 2000)]
  expect Estimate(samples, :noor, :tension).forecast(at_speed(:quick)).mean.is_near(22.0, 0.1)
  expect Estimate(samples, :noor, :drift).forecast(at_speed(:quick)).mean == 0.0
}
