// A challenge is three students' habits and the hairstyle that they made together. All of it comes
// from a number and a level, so a link can carry one to a friend.
import json { Json }
import random { Rng }
import ./braid { Braid, Braider, Crossing, Sample, Setting, Speed, Thickness }
import ./dice { between }
import ./habits { Habits, Points, dice_after }
import ./secret { Secret }

pub const braid_count = 3
pub const sample_size = 8
pub const shortest_turn = 6
pub const last_number = 99_999

// `gap` is how many points should part the two students who are hardest to tell apart.
pub table Level | label: Str  | sample_budget: Size | gap: F64 | spread: Points | reaction: Points {
  beginners     | "Beginners" | 6                   | 29.0     | 24             | 9
  seniors       | "Seniors"   | 5                   | 23.0     | 19             | 10
  finalists     | "Finalists" | 4                   | 18.0     | 15             | 9
}

pub type Number = Int where 1 <= it <= last_number
pub type BraidIndex = Int where 0 <= it < braid_count

pub data ChallengeId { number: Number, level: Level }
ChallengeId is Json

pub fn ChallengeId.label(self) -> Text { "{@level.label}, no. {@number}" }

pub const first_challenge = ChallengeId { number: 1, level: :beginners }

// Counting on from the present number never gives that one again.
pub fn other_number(present: Number, roll: Int) -> Number {
  require 0 <= roll < last_number - 1
  claim result != present

  (present + roll) % last_number + 1
}

// There are as many rolls as other numbers, so each of those comes from exactly one.
pub proof fn no_number_is_favored(present: Number, one: Int, other: Int) {
  require 0 <= one < other < last_number - 1
  claim other_number(present, one) != other_number(present, other)
}

pub type Students = [Habits; 3]

// A finished braid, with the secret of who made each crossing.
pub data Work { braid: Braid, hands: Secret<List<Braider>> }

pub type Challenge {
  pub readonly id: ChallengeId,
  students: Secret<Students>,
  works: [Work; braid_count],
}
  claim every work in @works { is_made_by(work, @students.open()) }

// Each crossing has one braider, and fits that braider's habits.
spec fn is_made_by(work: Work, students: Students) -> Bool {
  hands = work.hands.open()
  hands.size == work.braid.setting.thickness.crossing_count
    and work.braid.crossings.size == hands.size
    and every at, crossing in work.braid.crossings {
      students[Int(hands[at])].could_make(crossing, work.braid.setting)
    }
    and any dice: Rng { follows_habits(work.braid, hands, students, dice) }
}

// The one rule for samples and finished braids alike: each crossing is its braider's habits plus
// the next roll of the dice.
spec fn follows_habits(braid: Braid, hands: [Braider], students: Students, dice: Rng) -> Bool {
  braid.crossings.size == hands.size and every at, crossing in braid.crossings {
    students[Int(hands[at])].explains(
      crossing,
      braid.setting,
      dice_after(at, braid.setting.speed, dice),
    )
  }
}

pub fn Challenge.new(id: ChallengeId) -> Challenge {
  claim result.id == id

  var rng = generator(id, 0)
  settings = draw_settings(edit rng)
  students = draw_students(id.level, settings, edit rng)
  works = [
    braid_together(students, settings[0], edit rng),
    braid_together(students, settings[1], edit rng),
    braid_together(students, settings[2], edit rng),
  ]

  Challenge { id, students: Secret(students), works }
}

pub fn Challenge.braid(self, index: BraidIndex) -> read Braid { @works[index].braid }

pub fn Challenge.hands(self, index: BraidIndex) -> [Braider] {
  // The braiders and the habits that a verdict tells are the ones that made this braid.
  spec students = [@habits(:amara), @habits(:noor), @habits(:zuri)]
  claim any dice: Rng { follows_habits(@braid(index), result, students, dice) }

  @works[index].hands.open()
}

pub fn Challenge.habits(self, braider: Braider) -> Habits { @students.open()[Int(braider)] }

// `earlier` is how many samples came before, so that asking twice gives two different braids.
pub fn Challenge.sample(self, braider: Braider, setting: Setting, earlier: Size) -> Sample {
  claim result.braider == braider and result.braid.setting == setting
  claim result.braid.crossings.size == sample_size
  claim every crossing in result.braid.crossings { @habits(braider).could_make(crossing, setting) }
  claim follows_habits(
    result.braid,
    [braider; sample_size],
    @students.open(),
    generator(@id, earlier + 1),
  )

  var rng = generator(@id, earlier + 1)
  hands = List.filled(sample_size, braider)
  Sample { braider, braid: make_braid(@students.open(), hands, setting, edit rng) }
}

fn generator(id: ChallengeId, stream: Int) -> Rng {
  random.stream(id.number * Level.all.size + Int(id.level), stream)
}

// Samples and finished braids are both made here.
fn make_braid(students: Students, hands: [Braider], setting: Setting, edit rng: Rng) -> Braid {
  claim result.setting == setting and result.crossings.size == hands.size
  claim every at, crossing in result.crossings {
    students[Int(hands[at])].could_make(crossing, setting)
  }

  claim follows_habits(result, hands, students, old rng)

  var crossings = List<Crossing>()
  for done, braider in hands {
    invariant rng == dice_after(done, setting.speed, old rng)

    crossings.push(students[Int(braider)].cross(setting, edit rng))
  }

  Braid { setting, crossings }
}

fn braid_together(students: Students, setting: Setting, edit rng: Rng) -> Work {
  claim is_made_by(result, students)

  hands = draw_hands(setting.thickness.crossing_count, edit rng)
  Work { braid: make_braid(students, hands, setting, edit rng), hands: Secret(hands) }
}

// No two braids share a speed or a thickness, so no one sample suits them all.
fn draw_settings(edit rng: Rng) -> List<Setting> {
  speeds = rng.sample(Speed.all, braid_count)
  thicknesses = rng.sample(Thickness.all, braid_count)
  List.filled_by(braid_count, i => Setting { speed: speeds[i], thickness: thicknesses[i] })
}

// Of many classes, this picks the one that's nearest to the level's difficulty on every braid.
fn draw_students(level: Level, settings: [Setting], edit rng: Rng) -> Students {
  classes = List.filled_by(200, _ => [
    Habits.draw(level.spread, level.reaction, edit rng),
    Habits.draw(level.spread, level.reaction, edit rng),
    Habits.draw(level.spread, level.reaction, edit rng),
  ])

  classes.min_by(students => misfit(students, level, settings)) else panic("there are no classes")
}

fn misfit(students: Students, level: Level, settings: [Setting]) -> Int {
  settings.sum(setting => (narrowest_gap(students, setting) - level.gap).powi(2).to_int_clamped())
}

fn narrowest_gap(students: Students, setting: Setting) -> F64 {
  [a, b, c] = students
  min(a.distance_to(b, setting), min(b.distance_to(c, setting), c.distance_to(a, setting)))
}

// Says who makes each of `size` crossings.
fn draw_hands(size: Size, edit rng: Rng) -> List<Braider> {
  claim result.size == size

  turns = draw_turns(edit rng)

  // Every turn gets the shortest length, and the crossings left over are cut up at random.
  spare = size - turns.size * shortest_turn
  shares = List.filled_by(turns.size - 1, _ => between(0, spare, edit rng)).sorted()
  handovers = List.filled_by(shares.size, i => shares[i] + (i + 1) * shortest_turn)
  List.filled_by(size, at => turns[handovers.count(handover => handover <= at)])
}

// A braid has three to five turns. Everyone gets one, and nobody gets two in a row.
fn draw_turns(edit rng: Rng) -> List<Braider> {
  count = between(3, 5, edit rng)
  loop {
    turns = List.filled_by(count, _ => Braider.all[rng.below(Braider.all.size)])
    has_repeat = List.filled_by(count - 1, i => turns[i] == turns[i + 1]).has(true)
    if not has_repeat and Braider.all.all(braider => turns.has(braider)) { return turns }
  }
}
