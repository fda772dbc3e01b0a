import ./braid { Setting }
import ./challenge { ChallengeId }
import ./game { Game }
import ./lens { Lens }

fn page_of(number: Int) -> Page {
  var game = Game(ChallengeId { number, level: :seniors })
  game.order(:noor, Setting { speed: :slow, thickness: :fine })
  Page(game, Lens(game.braids()))
}

const pages = [3, 1, 2].map(page_of)
const saved = json.encode(Notebook { pages })

// Where each game's text starts and ends.
const spans = pages.map(page => {
  text = json.encode(page)
  start = saved.find_bytes(text) else panic("it was saved")
  (start, start + text.size)
})

test "changing any one character loses at most the game that it's in, and counts that" {
  set_time_limit(2m)
  typo = each("", "x", "\"", "\{", "}", "]")
  for at in 0..saved.size {
    found = read_notebook(saved[..at] + typo + saved[at + 1..])
    lost = found.damage?.lost else 0
    var kept = copy found.pages, others = copy pages
    if spans.find_where(((start, end)) => start <= at < end) is some(hit) {
      _ = others.remove(hit)
      if lost == 0 { _ = kept.remove(hit) }
    }

    expect kept == others and found.pages.size + lost == 3
  }
}

test "a text that's cut short keeps every game before the cut" {
  for size in 0..saved.size {
    expect read_notebook(saved[..size]).pages == pages[..spans.count(((_, end)) => end <= size)]
  }
}

test "an empty notebook isn't damaged" {
  expect read_notebook(json.encode(Notebook {})) == Notebook {}
}
