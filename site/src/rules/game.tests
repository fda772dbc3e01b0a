const id = ChallengeId { number: 7, level: :finalists }
const setting = Setting { speed: :quick, thickness: :fine }

fn marked_as(hands: [Braider]) -> Marking {
  var marking = Marking(hands.size)
  for at, braider in hands {
    if at > 0 and hands[at - 1] != braider { marking.toggle_handover(at) }
    marking.name(at, braider)
  }

  marking
}

// Marks every crossing with what `guess` makes of its real braider, and hands that in.
fn finish(edit game: Game, guess: fn(Braider) -> Braider) -> Verdict {
  var markings = copy game.markings
  for index in 0..braid_count {
    markings[index] = marked_as(game.challenge.hands(index).map(guess))
  }

  game.mark(markings)
  game.hand_in()
  game.verdict else panic("the answer wasn't taken")
}

test "the true answer gets all 144 crossings, and one that's wrong everywhere gets none" {
  var right = Game(id), wrong = Game(id)
  expect finish(edit right, it => it).score() is Score { player: 144, out_of: 144, .. }
  expect finish(edit wrong, it => Braider.all[(Int(it) + 1) % 3]).score().player == 0
}

test "naming one student everywhere scores just her crossings" {
  var game = Game(id)
  hers = [0, 1, 2].sum(index => game.challenge.hands(index).count(it => it == :noor))
  expect finish(edit game, _ => :noor).score().player == hers
}

test "orders stop at the level's budget" {
  var game = Game(id)
  for _ in 0..9 { game.order(:zuri, setting) }
  expect game.samples.size == 4 and game.samples_left() == 0
}

test "an answer with a gap isn't taken" {
  var game = Game(id)
  var markings = copy game.markings
  markings[0].name(0, :amara)
  markings[1].name(0, :amara)
  game.mark(markings)
  game.hand_in()
  expect not game.is_over()
}

test "marks for braids of other sizes are refused" {
  var game = Game(id)
  game.mark([Marking(3), Marking(3), Marking(3)])
  expect game == Game(id)
}

test "nothing changes after the verdict" {
  var game = Game(id)
  _ = finish(edit game, it => it)
  finished = copy game
  game.order(:amara, setting)
  game.mark(Game(id).markings)
  game.hand_in()
  expect game == finished
}

test "the reading follows the samples, and ignores the player's marks" {
  var right = Game(id), lazy = Game(id), informed = Game(id)
  informed.order(:amara, setting)
  reading = finish(edit right, it => it).reviews[0].reading
  expect finish(edit lazy, _ => :zuri).reviews[0].reading == reading
  expect finish(edit informed, it => it).reviews[0].reading != reading
}
