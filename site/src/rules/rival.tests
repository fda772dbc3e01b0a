import random { Rng }
import ./braid { Setting, Speed, Thickness }
import ./challenge { Challenge, ChallengeId, Level, braid_count }
import ./score { count_correct }

const middle = Setting { speed: :steady, thickness: :medium }

fn with_tensions(tensions: [Int]) -> Braid {
  Braid {
    setting: middle,
    crossings: tensions.map(tension => Crossing { tension, spacing: 0, drift: 0 }),
  }
}

fn plain_samples() -> List<Sample> {
  [(Braider.amara, -25), (Braider.noor, 0), (Braider.zuri, 25)].map(((braider, tension)) => {
    Sample { braider, braid: with_tensions([tension; 8]) }
  })
}

test "the reading finds a handover, and isn't swayed by one stray crossing" {
  reading = read_braid(plain_samples(), with_tensions([25, 25, 5, 25, 25, -25, -25, -25]))
  expect reading.hands == [:zuri, :zuri, :zuri, :zuri, :zuri, :amara, :amara, :amara]
}

test "with no samples, the reading can't tell the students apart" {
  for odds in read_braid([], with_tensions([25, 25, -25, -25])).odds {
    expect odds.all(chance => chance.is_near(1.0 / 3.0, 1e-9))
  }
}

test "a crossing that fits nobody still gets odds" {
  for odds in read_braid(plain_samples(), with_tensions([0, 9000, 0])).odds {
    expect math.sum(odds).is_near(1.0, 1e-9)
  }
}

// Adds up the weight of every way to give the crossings to three braiders.
fn by_brute_force(fits: [Odds]) -> List<Odds> {
  var weights = List.filled(fits.size, List.filled(3, 0.0))
  for code in 0..3.pow(fits.size) {
    path = List.filled_by(fits.size, at => code / 3.pow(at) % 3)
    var weight = 1.0
    for at, who in path {
      weight *= fits[at][who]
      if at > 0 {
        weight *= if who == path[at - 1] { 0.94 } else { 0.03 }
      }
    }

    for at, who in path { weights[at][who] += weight }
  }

  weights.map(row => row.map(weight => weight / math.sum(row)))
}

test "smoothing agrees with trying every path" (seed: Int) {
  var rng = random.new(seed)
  fits = List.filled_by(rng.between(0, 6), _ => List.filled_by(3, _ => 0.001 + rng.float()))
  expected = by_brute_force(fits)
  for at, odds in smoothed(fits) {
    for who, chance in odds { expect chance.is_near(expected[at][who], 1e-9) }
  }
}

fn terms(setting: Setting) -> List<F64> {
  [1.0, F64(Int(setting.speed) - 1), F64(Int(setting.thickness) - 1)]
}

fn noise(setting: Setting) -> F64 { [64.0, 100.0, 144.0][Int(setting.speed)] }

// Gauss-Jordan elimination, for a matrix that's positive definite.
fn solve(matrix: [List<F64>], right: [F64]) -> List<F64> {
  var rows = List.filled_by(3, i => matrix[i] + [right[i]])
  for pivot in 0..3 {
    scaled = rows[pivot].map(it => it / rows[pivot][pivot])
    rows = rows.map(row => List.filled_by(4, i => row[i] - row[pivot] * scaled[i]))
    rows[pivot] = scaled
  }

  rows.map(row => row[3])
}

// The density of one measure of a crossing, by the normal equations over all of her samples at
// once.
fn density(hers: [Sample], measure: Measure, setting: Setting, crossing: Crossing) -> F64 {
  var precision = List.filled(3, List.filled(3, 0.0)), moments = List.filled(3, 0.0)
  for i, doubt in [14.0, 5.5, 5.5] { precision[i][i] = 1.0 / (doubt * doubt) }
  for sample in hers {
    (x, variance) = (terms(sample.braid.setting), noise(sample.braid.setting))
    for seen in sample.braid.crossings {
      for i in 0..3 {
        moments[i] += x[i] * F64(seen.points(measure)) / variance
        for j in 0..3 { precision[i][j] += x[i] * x[j] / variance }
      }
    }
  }

  error = F64(crossing.points(measure)) - math.dot(terms(setting), solve(precision, moments))
  spread = math.dot(terms(setting), solve(precision, terms(setting))) + noise(setting)
  (-error * error / (2.0 * spread)).exp() / spread.sqrt()
}

fn any_braid(size: Size, edit rng: Rng) -> Braid {
  Braid {
    setting: Setting { speed: Speed.all[rng.below(3)], thickness: Thickness.all[rng.below(3)] },
    crossings: List.filled_by(size, _ => Crossing {
      tension: rng.between(-40, 40),
      spacing: rng.between(-40, 40),
      drift: rng.between(-40, 40),
    }),
  }
}

test "the whole reading agrees with a plain one, and names the likeliest student" (seed: Int) {
  var rng = random.new(seed)
  samples = List.filled_by(rng.between(0, 6), _ => {
    Sample { braider: Braider.all[rng.below(3)], braid: any_braid(8, edit rng) }
  })

  braid = any_braid(rng.between(1, 4), edit rng)
  expected = by_brute_force(braid.crossings.map(crossing => Braider.all.map(braider => {
    hers = samples.filter(sample => sample.braider == braider)
    each_measure = Measure.all.map(measure => density(hers, measure, braid.setting, crossing))
    each_measure[0] * each_measure[1] * each_measure[2]
  })))

  reading = read_braid(samples, braid)
  for at, odds in expected {
    for who, chance in odds {
      expect reading.odds[at][who].is_near(chance, 1e-9)
      expect odds[Int(reading.hands[at])] > chance - 1e-9
    }
  }
}

// The share of crossings that the rival gets right over many challenges, when each student gives a
// sample for each of the first `sampled` braids.
fn accuracy(level: Level, sampled: Int) -> F64 {
  var correct = 0, total = 0
  for number in 1..=100 {
    challenge = Challenge(ChallengeId { number, level })
    var samples = List<Sample>()
    for index in 0..sampled {
      for braider in Braider.all {
        samples.push(challenge.sample(braider, challenge.braid(index).setting, samples.size))
      }
    }

    for index in 0..braid_count {
      reading = read_braid(samples, challenge.braid(index))
      correct += count_correct(reading.hands, challenge.hands(index))
      total += reading.hands.size
    }
  }

  F64(correct) / F64(total)
}

test "the rival is only as good as its samples" {
  level = each(Level.beginners, Level.seniors, Level.finalists)
  expect accuracy(level, 0).is_near(1.0 / 3.0, 0.03)
  expect 0.65 < accuracy(level, 1) < accuracy(level, 2) < accuracy(level, 3)
  expect accuracy(level, 3) > 0.9
}

test "each level is harder for the rival than the one before" {
  expect accuracy(:beginners, 2) > accuracy(:seniors, 2) > accuracy(:finalists, 2)
}
