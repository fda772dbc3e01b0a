import math
import random { Rng }
import ../helpers/seniors_77
import ./braid { Speed, Thickness }
import ./challenge { ChallengeId }

fn be_sure_of(edit game: Game, index: Int, braider: Braider) {
  var markings = copy game.markings
  markings[index].name(0, braider)
  markings[index].toggle_sure(0)
  game.mark(markings)
}

test "a student has no guide until she has a sample, or a sure crossing that's been measured" {
  var game = Game(seniors_77.id), lens = Lens(game.braids())
  be_sure_of(edit game, 2, :noor)
  expect guides_for(game, lens).is_empty()
  game.order(:zuri, Setting { speed: :slow, thickness: :fine })
  expect guides_for(game, lens).map(it => (it.braider, it.basis)) == [(:zuri, Basis.evidence(8))]
  lens.place(2, 0)
  expect guides_for(game, lens).map(it => (it.braider, it.basis))
    == [(:noor, Basis.evidence(3)), (:zuri, Basis.evidence(8))]
}

test "a guide isn't exact for a sample that has only the braid's speed, or only its thickness" {
  var game = Game(seniors_77.id)
  game.order(:amara, Setting { speed: :quick, thickness: :fine })
  game.order(:noor, Setting { speed: :quick, thickness: :thick })
  game.order(:zuri, Setting { speed: :slow, thickness: :fine })
  expect guides_for(game, Lens(game.braids())).map(it => it.is_exact) == [true, false, false]
}

// A plain model of the rule for the lines. Her evidence is her samples, and the measured crossings
// of each sure stretch with her name. It walks the stretches, and fits all the crossings at once.
fn plain_evidence(braider: Braider, game: Game, lens: Lens) -> List<(Setting, Crossing)> {
  var found = List<(Setting, Crossing)>()
  for sample in game.samples {
    if sample.braider != braider { continue }
    for crossing in sample.braid.crossings { found.push((sample.braid.setting, crossing)) }
  }

  for index, braid in game.braids() {
    for i, stretch in game.markings[index].stretches {
      if stretch.braider != braider or not stretch.is_sure { continue }
      for at in stretch.start..game.markings[index].end_of(i) {
        if lens.measured[index][at] { found.push((braid.setting, braid.crossings[at])) }
      }
    }
  }

  found
}

fn terms(setting: Setting) -> List<F64> {
  [1.0, F64(Int(setting.speed) - 1), F64(Int(setting.thickness) - 1)]
}

fn determinant(m: [List<F64>]) -> F64 {
  math.sum_of([0, 1, 2], i => {
    m[0][i] * (m[1][(i + 1) % 3] * m[2][(i + 2) % 3] - m[1][(i + 2) % 3] * m[2][(i + 1) % 3])
  })
}

// Cramer's rule, for a matrix that's symmetric.
fn solve(matrix: [List<F64>], right: List<F64>) -> List<F64> {
  List.filled_by(3, i => {
    determinant(List.filled_by(3, row => if row == i { right } else { matrix[row] }))
      / determinant(matrix)
  })
}

fn plain_line(evidence: [(Setting, Crossing)], measure: Measure, setting: Setting) -> Line {
  var precision = List.filled(3, List.filled(3, 0.0)), moments = List.filled(3, 0.0)
  for i, doubt in [14.0, 5.5, 5.5] { precision[i][i] = 1.0 / (doubt * doubt) }
  for (made, crossing) in evidence {
    (x, variance) = (terms(made), [64.0, 100.0, 144.0][Int(made.speed)])
    for i in 0..3 {
      moments[i] += x[i] * F64(crossing.points(measure)) / variance
      for j in 0..3 { precision[i][j] += x[i] * x[j] / variance }
    }
  }

  Line {
    points: math.dot(terms(setting), solve(precision, moments)),
    doubt: math.dot(terms(setting), solve(precision, terms(setting))).sqrt(),
  }
}

fn make_any_move(edit game: Game, edit lens: Lens, edit rng: Rng) {
  var markings = copy game.markings
  edit marking = markings[lens.braid]
  (braider, stretch) = (Braider.all[rng.below(3)], marking.stretch_at(lens.crossing))
  match rng.below(20) {
    0 => game.order(braider, Setting {
      speed: Speed.all[rng.below(3)],
      thickness: Thickness.all[rng.below(3)],
    })
    1..=3 => lens.place(rng.below(3), rng.below(56))
    4..=5 => lens.slide_to(lens.crossing + rng.between(-9, 9))
    6..=8 => marking.toggle_handover(lens.crossing)
    9..=10 => if stretch > 0 { marking.move_handover(stretch, rng.below(56)) }
    11..=14 => marking.name(lens.crossing, braider)
    else => marking.toggle_sure(lens.crossing)
  }

  game.mark(markings)
}

test "after any moves, the guides agree with a plain model" (id: ChallengeId, seed: Int) {
  set_time_limit(2m)
  var game = Game(id), lens = Lens(game.braids()), rng = random.new(seed)
  for _ in 0..60 {
    make_any_move(edit game, edit lens, edit rng)
    (guides, setting) = (guides_for(game, lens), game.braid(lens.braid).setting)
    expect guides.map(it => it.braider)
      == Braider.all.filter(it => not plain_evidence(it, game, lens).is_empty())
    for guide in guides {
      evidence = plain_evidence(guide.braider, game, lens)
      expect guide.basis == :evidence(evidence.size)
      expect guide.is_exact == evidence.any(((made, _)) => made == setting)
      for measure in Measure.all {
        expected = plain_line(evidence, measure, setting)
        expect guide.line(measure).points.is_near(expected.points, 1e-9)
        expect guide.line(measure).doubt.is_near(expected.doubt, 1e-9)
      }
    }
  }
}
