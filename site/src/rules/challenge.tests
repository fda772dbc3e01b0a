import ./braid { Measure, average }

// The lengths of the runs of crossings that one braider made.
fn turn_lengths(hands: [Braider]) -> List<Int> {
  var lengths = List<Int>()
  for at, braider in hands {
    if at == 0 or hands[at - 1] != braider { lengths.push(0) }
    lengths[lengths.size - 1] += 1
  }

  lengths
}

test "everyone works on every braid, in three to five turns of at least six" (id: ChallengeId) {
  challenge = Challenge(id)
  for index in 0..braid_count {
    hands = challenge.hands(index)
    lengths = turn_lengths(hands)
    expect Set.of(hands).size == 3
    expect 3 <= lengths.size <= 5 and lengths.all(length => length >= 6)
  }
}

test "no two braids share a speed or a thickness" (id: ChallengeId) {
  settings = Challenge(id).works.map(work => work.braid.setting)
  expect Set.of(settings.map(it => it.speed)).size == 3
  expect Set.of(settings.map(it => it.thickness)).size == 3
}

test "on every braid, the closest two students are about the level's gap apart" (id: ChallengeId) {
  challenge = Challenge(id)
  for work in challenge.works {
    expect narrowest_gap(challenge.students, work.braid.setting).is_near(id.level.gap, 6.0)
  }
}

test "a challenge is settled by its number and its level" {
  id = ChallengeId { number: 7, level: :seniors }
  expect Challenge(id) == Challenge(id)
  expect Challenge(id).works != Challenge(ChallengeId { ..id, number: 8 }).works
  expect Challenge(id).hands(0) != Challenge(ChallengeId { ..id, level: :finalists }).hands(0)
}

test "asking for the same sample again gives new crossings" {
  challenge = Challenge(ChallengeId { number: 7, level: :seniors })
  setting = Setting { speed: :slow, thickness: :thick }
  expect challenge.sample(:noor, setting, 0) != challenge.sample(:noor, setting, 1)
}

fn made_by(braider: Braider, work: Work) -> List<Crossing> {
  var hers = List<Crossing>()
  for at, crossing in work.braid.crossings {
    if work.hands[at] == braider { hers.push(crossing) }
  }

  hers
}

test "a student's samples measure the same as her part of a finished braid" {
  challenge = Challenge(ChallengeId { number: each(1, 2, 3, 4, 5), level: :beginners })
  for work in challenge.works {
    setting = work.braid.setting
    for braider in Braider.all {
      samples = List.filled_by(50, earlier => challenge.sample(braider, setting, earlier))
      sampled = samples.flat_map(sample => sample.braid.crossings)
      hers = made_by(braider, work)

      // This is four standard errors of the smaller average.
      tolerance = 4.0 * F64(setting.speed.wobble) / F64(hers.size).sqrt()
      for measure in Measure.all {
        expected = average(sampled, measure) else panic("the samples are empty")
        expect average(hers, measure) is some(found) and found.is_near(expected, tolerance)
      }
    }
  }
}
