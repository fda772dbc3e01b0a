import math
import ./braid { Measure, average }

// The lengths of the runs of crossings that one braider made.
fn turn_lengths(hands: [Braider]) -> List<Int> {
  var lengths = List<Int>()
  for at, braider in hands {
    if at == 0 or hands[at - 1] != braider { lengths.push(0) }
    lengths[lengths.size - 1] += 1
  }

  lengths
}

test "everyone works on every braid, in three to five turns of at least six" (id: ChallengeId) {
  challenge = Challenge(id)
  for index in 0..braid_count {
    hands = challenge.hands(index)
    lengths = turn_lengths(hands)
    expect Set.of(hands).size == 3
    expect 3 <= lengths.size <= 5 and lengths.all(length => length >= 6)
  }
}

test "no two braids share a speed or a thickness" (id: ChallengeId) {
  settings = Challenge(id).works.map(work => work.braid.setting)
  expect Set.of(settings.map(it => it.speed)).size == 3
  expect Set.of(settings.map(it => it.thickness)).size == 3
}

// How far the closest two students are from the level's gap, on the braid where that's furthest.
fn gap_error(id: ChallengeId) -> F64 {
  challenge = Challenge(id)
  gaps = challenge.works.map(work => narrowest_gap(challenge.students.open(), work.braid.setting))
  gaps.map(gap => (gap - id.level.gap).abs()).max() else panic("there are no braids")
}

// In just these two challenges, none of the 200 classes comes within six points. They've been
// published, so they have to stay as they are.
const loose_fits = [5103, 57_386].map(number => ChallengeId { number, level: :beginners })

test "on every braid, the closest two students are about the level's gap apart" (id: ChallengeId) {
  expect (gap_error(id) <= 6.0) == not loose_fits.has(id)
}

test "the two loosest challenges miss their level's gap by little more" {
  expect loose_fits.map(id => gap_error(id).to_fixed(2)) == ["6.07", "6.51"]
}

test "a challenge is settled by its number and its level" {
  id = ChallengeId { number: 7, level: :seniors }
  expect Challenge(id) == Challenge(id)
  expect Challenge(id).works != Challenge(ChallengeId { ..id, number: 8 }).works
  expect Challenge(id).hands(0) != Challenge(ChallengeId { ..id, level: :finalists }).hands(0)
}

// The braid's setting, and the total of each measure.
fn summary(braid: Braid) -> Text {
  totals = Measure.all.map(measure => braid.crossings.sum(it => it.points(measure)))
  "{braid.setting.label()} {totals}"
}

// Two lines for each braid of challenge no. 7, and one for a fourth sample.
fn outline(level: Level) -> List<Text> {
  challenge = Challenge(ChallengeId { number: 7, level })
  var lines = List<Text>()
  for index in 0..braid_count {
    lines.push(summary(challenge.braid(index)))
    lines.push(challenge.hands(index).map(braider => braider.initial()).join(""))
  }

  lines + [summary(challenge.sample(:noor, Setting { speed: :slow, thickness: :thick }, 3).braid)]
}

// Links and saved games rely on these. test/every_challenge.stet checks all the other numbers.
test "a challenge is the same as when it was first published" {
  expect outline(:beginners) == [
    "slow, fine [53, -299, 912]",
    "AAAAAAZZZZZZAAAAAAANNNNNNNZZZZZZZZZZZZZZZZZZZZZZZZZZZZZZ",
    "quick, thick [887, -134, 504]",
    "NNNNNNNNNAAAAAAAAANNNNNNNZZZZZZAAAAAAAAA",
    "steady, medium [819, 60, 203]",
    "AAAAAAAAAAAAAAAAANNNNNNNNNNNNNNNNNNNNNNNNNZZZZZZ",
    "slow, thick [139, 114, -85]",
  ]

  expect outline(:seniors) == [
    "quick, fine [424, -511, -659]",
    "ZZZZZZZAAAAAAAAAAAANNNNNNNNNNNNAAAAAAAAAANNNNNNNNNNNNNNN",
    "steady, medium [211, 86, 70]",
    "ZZZZZZZZAAAAAANNNNNNNNNNNNNNNZZZZZZZZZZZZZNNNNNN",
    "slow, thick [-190, 1024, 214]",
    "NNNNNNAAAAAAAAAAAAAAAAAZZZZZZZZZZZAAAAAA",
    "slow, thick [149, -114, -62]",
  ]

  expect outline(:finalists) == [
    "steady, fine [-185, -85, -313]",
    "NNNNNNNNNNNNNNNAAAAAAAAAAAANNNNNNNNNNNNNNNNNNNNNZZZZZZZZ",
    "slow, medium [375, 28, -301]",
    "AAAAAAAAAAAAAAAAANNNNNNNNNNNNNNNNNNNZZZZZZZZZZZZ",
    "quick, thick [-142, 184, -554]",
    "ZZZZZZZZZZZZAAAAAAAAAAAAAZZZZZZZZNNNNNNN",
    "slow, thick [63, -149, -179]",
  ]
}

test "asking for the same sample again gives new crossings" {
  challenge = Challenge(ChallengeId { number: 7, level: :seniors })
  setting = Setting { speed: :slow, thickness: :thick }
  expect challenge.sample(:noor, setting, 0) != challenge.sample(:noor, setting, 1)
}

fn made_by(braider: Braider, work: Work) -> List<Crossing> {
  var hers = List<Crossing>()
  for at, crossing in work.braid.crossings {
    if work.hands.open()[at] == braider { hers.push(crossing) }
  }

  hers
}

test "a student's samples measure the same as her part of a finished braid" {
  challenge = Challenge(ChallengeId { number: each(1, 2, 3, 4, 5), level: :beginners })
  for work in challenge.works {
    setting = work.braid.setting
    for braider in Braider.all {
      samples = List.filled_by(50, earlier => challenge.sample(braider, setting, earlier))
      sampled = samples.flat_map(sample => sample.braid.crossings)
      hers = made_by(braider, work)

      // This is four standard errors of the smaller average.
      tolerance = 4.0 * F64(setting.speed.wobble) / F64(hers.size).sqrt()
      for measure in Measure.all {
        expected = average(sampled, measure) else panic("the samples are empty")
        expect average(hers, measure) is some(found) and found.is_near(expected, tolerance)
      }
    }
  }
}

// How far each student's part of each braid is from six samples of hers, in standard errors. This
// goes only by what's measured, and not by the habits.
fn disagreements(challenge: Challenge, measure: Measure) -> List<F64> {
  var found = List<F64>()
  for work in challenge.works {
    setting = work.braid.setting
    for braider in Braider.all {
      samples = List.filled_by(6, i => challenge.sample(braider, setting, found.size * 6 + i))
      (sampled, hers) = (samples.flat_map(sample => sample.braid.crossings), made_by(braider, work))
      (some(a), some(b)) =
        (average(sampled, measure), average(hers, measure)) else panic("she made no crossings")

      // This is the variance of the sum of three even draws.
      variance = F64(setting.speed.wobble * (setting.speed.wobble + 1))
      found.push((a - b) / (variance / F64(sampled.size) + variance / F64(hers.size)).sqrt())
    }
  }

  found
}

// Each tolerance is four standard errors. A bias of a third of a point is enough to miss the first.
test "at every level, samples and finished braids differ by no more than chance" {
  (level, measure) = (each(Level.all), each(Measure.all))
  challenges = List.filled_by(300, i => Challenge(ChallengeId { number: i + 1, level }))
  errors = challenges.flat_map(challenge => disagreements(challenge, measure))
  count = F64(errors.size)
  expect errors.size == 2700
  expect (math.sum(errors) / count).is_near(0.0, 4.0 / count.sqrt())
  expect (math.dot(errors, errors) / count).is_near(1.0, 4.0 * (2.0 / count).sqrt())
}
