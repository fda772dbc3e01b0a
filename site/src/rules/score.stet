// The score, which is counted in the same way for the player and for the rival.
import ./braid { Braider }

pub fn count_correct(answer: [Braider], truth: [Braider]) -> Int {
  require answer.size == truth.size
  claim result == range_list(0, truth.size).count(at => answer[at] == truth[at])

  // A right answer loses nothing, and a wrong one never gets full marks.
  claim 0 <= result <= truth.size
  claim (result == truth.size) == (answer == truth)

  var correct = 0
  for at in 0..truth.size {
    if answer[at] == truth[at] { correct += 1 }
  }

  correct
}

expect count_correct([:amara, :amara, :zuri, :noor], [:amara, :noor, :zuri, :zuri]) == 2
expect count_correct([], []) == 0
