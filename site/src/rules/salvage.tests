import ./braid { Setting }
import ./challenge { ChallengeId }
import ./game { Game }
import ./lens { Lens }

fn begun_game(number: Int) -> SavedGame {
  var game = Game(ChallengeId { number, level: :seniors })
  game.order(:noor, Setting { speed: :slow, thickness: :fine })
  SavedGame(game, Lens(game.braids()))
}

const games = [3, 1, 2].map(begun_game)
const saved = json.encode(Notebook { games })

// Where each game's text starts and ends.
const spans = games.map(game => {
  text = json.encode(game)
  start = saved.find_bytes(text) else panic("it was saved")
  (start, start + text.size)
})

test "changing any one character loses at most the game that it's in, and counts that" {
  set_time_limit(2m)
  typo = each("", "x", "\"", "\{", "}", "]")
  for at in 0..saved.size {
    found = read_notebook(saved[..at] + typo + saved[at + 1..])
    lost = found.damage?.lost else 0
    var kept = copy found.games, others = copy games
    if spans.find_where(((start, end)) => start <= at < end) is some(hit) {
      _ = others.remove(hit)
      if lost == 0 { _ = kept.remove(hit) }
    }

    expect kept == others and found.games.size + lost == 3
  }
}

test "a text that's cut short keeps every game before the cut" {
  for size in 0..saved.size {
    expect read_notebook(saved[..size]).games == games[..spans.count(((_, end)) => end <= size)]
  }
}

test "an empty notebook isn't damaged" {
  expect read_notebook(json.encode(Notebook {})) == Notebook {}
}
