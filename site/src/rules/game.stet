// One game, from the first sample to the verdict. The challenge is a private field, so the page can
// learn its secrets only through a verdict.
import ./braid { Braid, Braider, Sample, Setting }
import ./challenge { BraidIndex, Challenge, ChallengeId, braid_count }
import ./habits { Habits }
import ./marking { Marking, Stretch }
import ./rival { Reading, read_braid }
import ./score { count_correct }

pub type Markings = [Marking; braid_count]

// What really happened in one braid, beside the two attempts to tell.
pub data Review { truth: List<Braider>, answer: List<Braider>, reading: Reading }
  where answer.size == truth.size and reading.hands.size == truth.size

pub data Score { player: Int, rival: Int, out_of: Int }

// How many crossings the player was sure of, and how many of those had the right name.
pub data Sureness { sure: Int, right: Int }

pub type Outcome = won | drawn | lost

// There's a review for each braid, and a student for each braider.
pub data Verdict { reviews: List<Review>, students: List<Habits> }

pub type Game {
  challenge: Challenge,
  pub readonly samples: List<Sample>,
  pub readonly markings: Markings,
  pub readonly verdict: Verdict?,
}
  claim @samples.size <= @challenge.id.level.sample_budget

  // The challenge is the one that its number gives, and each sample is the one that it gives for
  // that order.
  claim @challenge == Challenge(@challenge.id)
  claim every earlier, sample in @samples {
    sample == @challenge.sample(sample.braider, sample.braid.setting, earlier)
  }
  claim every sample in @samples {
    every crossing in sample.braid.crossings {
      @challenge.habits(sample.braider).could_make(crossing, sample.braid.setting)
    }
  }
  claim every index in 0..braid_count {
    @markings[index].size == @challenge.braid(index).crossings.size
  }

  // A verdict is always about the real hands, the marks as they stand and the samples as they
  // stand.
  claim if @verdict is some(verdict) {
    verdict.reviews.size == braid_count and every index, review in verdict.reviews {
      review.truth == @challenge.hands(index)
        and @markings[index].answer() == review.answer
        and identical(review.reading, read_braid(@samples, @challenge.braid(index)))
    }
  }

  // It tells each student's real habits.
  claim if @verdict is some(verdict) {
    verdict.students.size == Braider.all.size
      and every braider: Braider { verdict.students[Int(braider)] == @challenge.habits(braider) }
  }

  // These bind any move that's added later too. Only handing in ends a game, and nothing changes
  // one that has ended.
  claim every method { @challenge == old @challenge }
  claim every method except [hand_in] { @is_over() == old @is_over() }
  claim every method {
    if old @is_over() { identical(self, old self) }
  }

pub fn Game.new(id: ChallengeId) -> Game {
  claim result.id() == id and result.samples.is_empty() and result.verdict is none
  claim every marking in result.markings { marking.stretches == [Stretch { start: 0 }] }

  challenge = Challenge(id)
  markings = [
    Marking(challenge.braid(0).crossings.size),
    Marking(challenge.braid(1).crossings.size),
    Marking(challenge.braid(2).crossings.size),
  ]

  Game { challenge, samples: [], markings, verdict: none }
}

pub fn Game.id(self) -> ChallengeId { @challenge.id }

pub fn Game.braid(self, index: BraidIndex) -> read Braid { @challenge.braid(index) }

pub fn Game.braids(self) -> List<Braid> { List.filled_by(braid_count, index => @braid(index)) }

pub fn Game.is_over(self) -> Bool { @verdict is not none }

pub fn Game.samples_left(self) -> Int { @challenge.id.level.sample_budget - @samples.size }

// The rival can't tell apart two students that it has never seen, so beating it then shows nothing.
pub fn Game.is_practice(self) -> Bool {
  claim result == every one in @samples {
    every other in @samples { one.braider == other.braider }
  }

  not has_two_students(@samples.map(sample => sample.braider))
}

pub fn has_two_students(asked: [Braider]) -> Bool { asked.any(braider => braider != asked[0]) }

// Does nothing once the samples have run out or the game is over.
pub fn Game.order(edit self, braider: Braider, setting: Setting) {
  claim identical(self, Game { ..old self, samples: @samples })
  claim if old @is_over() or old @samples.size == @id().level.sample_budget {
    @samples == old @samples
  } else {
    @samples.size == old @samples.size + 1
      and @samples[..old @samples.size] == old @samples
      and @samples[old @samples.size].braider == braider
      and @samples[old @samples.size].braid.setting == setting
  }

  if @is_over() or @samples_left() == 0 { return }
  @samples.push(@challenge.sample(braider, setting, @samples.size))
}

pub fn Game.fits(self, markings: Markings) -> Bool {
  claim result == every index, marking in markings { marking.size == @braid(index).crossings.size }

  markings.map(marking => marking.size) == @markings.map(marking => marking.size)
}

// Does nothing once the game is over, or if the markings are for braids of other sizes.
pub fn Game.mark(edit self, take markings: Markings) {
  claim if old @is_over() or not old @fits(markings) {
    identical(self, old self)
  } else {
    identical(self, Game { ..old self, markings, verdict: none })
  }

  if not @is_over() and @fits(markings) { @markings = markings }
}

// Ends the game, unless a stretch still has no name.
pub fn Game.hand_in(edit self) {
  claim @is_over() == every marking in @markings { marking.answer() is not none }
  claim @samples == old @samples and @markings == old @markings and @challenge == old @challenge

  var reviews = List<Review>()
  for index in 0..braid_count {
    answer = @markings[index].answer() else return
    reading = read_braid(@samples, @challenge.braid(index))
    reviews.push(Review { truth: @challenge.hands(index), answer, reading })
  }

  @verdict = Verdict { reviews, students: Braider.all.map(braider => @challenge.habits(braider)) }
}

// Two games with the same samples and names have the same verdict, whatever is sure in either.
pub proof fn sureness_changes_no_verdict(one: Game, other: Game) {
  require one.id() == other.id() and one.samples == other.samples
  require every index, marking in one.markings {
    marking.size == other.markings[index].size and every at in 0..marking.size {
      marking.braider_at(at) == other.markings[index].braider_at(at)
    }
  }

  claim one.is_practice() == other.is_practice()
  claim if one.verdict is some(this) and other.verdict is some(that) {
    identical(this.reviews, that.reviews) and this.score() == that.score()
  }
}

pub fn Game.sureness(self) -> Sureness? {
  claim (result is none) == not @is_over()
  claim if result is some(counts) {
    counts.sure == @markings.sum(sure_count)
      and counts.right
        == right_count(@markings[0], @challenge.hands(0))
          + right_count(@markings[1], @challenge.hands(1))
          + right_count(@markings[2], @challenge.hands(2))
  }

  verdict = try @verdict
  parts = List.filled_by(
    braid_count,
    index => sureness_in(@markings[index], verdict.reviews[index].truth),
  )
  Sureness { sure: parts.sum(part => part.sure), right: parts.sum(part => part.right) }
}

spec fn sure_count(marking: Marking) -> Int {
  range_list(0, marking.size).count(at => marking.is_sure_at(at))
}

spec fn right_count(marking: Marking, truth: [Braider]) -> Int {
  range_list(0, marking.size)
    .count(at => marking.is_sure_at(at) and marking.braider_at(at) == truth.get(at))
}

fn sureness_in(marking: Marking, truth: [Braider]) -> Sureness {
  require marking.size == truth.size
  claim result.sure == sure_count(marking) and result.right == right_count(marking, truth)

  var sure = 0, right = 0
  for at in 0..truth.size {
    if not marking.is_sure_at(at) { continue }
    sure += 1
    if marking.braider_at(at) == truth[at] { right += 1 }
  }

  Sureness { sure, right }
}

pub fn Review.score(self) -> Score {
  claim result.player == range_list(0, @truth.size).count(at => @answer[at] == @truth[at])
  claim result.rival == range_list(0, @truth.size).count(at => @reading.hands[at] == @truth[at])
  claim result.out_of == @truth.size

  Score {
    player: count_correct(@answer, @truth),
    rival: count_correct(@reading.hands, @truth),
    out_of: @truth.size,
  }
}

pub fn Verdict.score(self) -> Score {
  claim result.player == @reviews.sum(review => review.score().player)
  claim result.rival == @reviews.sum(review => review.score().rival)
  claim result.out_of == @reviews.sum(review => review.truth.size)

  scores = @reviews.map(review => review.score())
  Score {
    player: scores.sum(score => score.player),
    rival: scores.sum(score => score.rival),
    out_of: scores.sum(score => score.out_of),
  }
}

pub fn Score.outcome(self) -> Outcome {
  claim (result == :won) == (@player > @rival) and (result == :lost) == (@player < @rival)

  if @player > @rival { :won } else if @player == @rival { :drawn } else { :lost }
}
