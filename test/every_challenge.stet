// Links and saved games hold only a challenge's number and level, so each has to give the same
// hairstyle and samples for good. This deals all 299,997 challenges, and compares them with the
// ones that were first published. It also checks what the help says of every braid's turns.
import ../site/src/rules/braid { Braid, Braider, Measure, Setting, Speed, Thickness }
import ../site/src/rules/challenge { Challenge, ChallengeId, Level }

// If these stop matching, mend the code and not the figures. A different generator needs a new
// level, or a version in ChallengeId, so that old links and saves go on using this one.
const published: List<(Level, u64)> = [
  (:beginners, 0xdd657e8be786eec5),
  (:seniors, 0xd98c322ade82a565),
  (:finalists, 0x6807fac636bab7e0),
]

// This is FNV-1a, taking a whole number at each step.
type Fingerprint { value: u64 = 0xcbf29ce484222325 }

fn Fingerprint.add(edit self, number: Int) { @value = (@value ^ u64.wrap(number)) *% 0x100000001b3 }

fn Fingerprint.add_braid(edit self, braid: Braid) {
  @add(braid.setting.speed.notch)
  @add(braid.setting.thickness.notch)
  for crossing in braid.crossings {
    for measure in Measure.all { @add(crossing.points(measure)) }
  }
}

fn Fingerprint.add_challenge(edit self, challenge: Challenge) {
  for index in 0..3 {
    @add_braid(challenge.braid(index))
    for braider in challenge.hands(index) { @add(Int(braider)) }
  }

  for braider in Braider.all {
    for measure in Measure.all {
      habit = challenge.habits(braider).of(measure)
      for points in [habit.usual, habit.per_speed, habit.per_thickness] { @add(points) }
    }
  }

  // From one number to the next, this goes through every order that a player could give.
  number = challenge.id.number
  setting = Setting { speed: Speed.all[number % 3], thickness: Thickness.all[number / 3 % 3] }
  earlier = number / 27 % challenge.id.level.sample_budget
  @add_braid(challenge.sample(Braider.all[number / 9 % 3], setting, earlier).braid)
}

// Everyone works on the braid, in three to five turns of at least six crossings.
fn has_fair_turns(hands: [Braider]) -> Bool {
  var lengths = List<Int>()
  for at, braider in hands {
    if at == 0 or hands[at - 1] != braider { lengths.push(0) }
    lengths[lengths.size - 1] += 1
  }

  Braider.all.all(it => hands.has(it)) and 3 <= lengths.size <= 5 and lengths.all(it => it >= 6)
}

fn find_fault(level: Level, expected: u64) -> Text? {
  var fingerprint = Fingerprint {}
  for number in 1..=99_999 {
    challenge = Challenge(ChallengeId { number, level })
    if not [0, 1, 2].all(index => has_fair_turns(challenge.hands(index))) {
      return "{level.label}, no. {number}, has a braid whose turns break the rule."
    }

    fingerprint.add_challenge(challenge)
  }

  if fingerprint.value == expected { return none }
  "{level.label} have changed, and now come to 0x{fingerprint.value.hex(16)}."
}

fn main() -> u8 {
  faults = published.filter_map(((level, expected)) => find_fault(level, expected))
  for fault in faults { Console.print(fault) }

  if faults.is_empty() { 0 } else { 1 }
}
