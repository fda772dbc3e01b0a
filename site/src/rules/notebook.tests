import ./braid { Braid }
import ./challenge { first_challenge }
import ./marking { Marking }

const setting = Setting { speed: :slow, thickness: :thick }

fn blank_game(number: Int) -> SavedGame {
  game = Game(ChallengeId { number, level: :beginners })
  SavedGame(game, Lens(game.braids()))
}

test "a game comes back from its saved text just as it was" (
  id: ChallengeId,
  orders: List<Order>,
  is_over: Bool,
  is_sure: Bool,
) {
  var game = Game(id), lens = Lens(game.braids())
  for order in orders { game.order(order.braider, order.setting) }

  var markings = copy game.markings
  for edit marking in markings {
    marking.name(0, :zuri)
    if is_sure { marking.toggle_sure(0) }
    marking.toggle_handover(17)
    if is_over { marking.name(17, :noor) }
  }

  game.mark(markings)
  game.hand_in()
  lens.place(2, 30)
  expect game.is_over() == is_over
  expect json.decode<SavedGame>(json.encode(SavedGame(game, lens))).replay() == (game, lens)
}

test "a saved game that was tampered with gives no extra samples, stray marks or early verdict" {
  other_game = Game(ChallengeId { number: 2, level: :beginners })
  saved = SavedGame {
    id: first_challenge,
    orders: List.filled(20, Order { braider: :noor, setting }),
    markings: [Marking(1), Marking(1), Marking(1)],
    lens: Lens(other_game.braids()
      .map(braid => Braid { ..braid, crossings: braid.crossings[..4] })),
    outcome: :won,
  }

  (game, lens) = saved.replay()
  expect game.samples.size == 6 and not game.is_over()
  expect game.markings == Game(first_challenge).markings and lens == Lens(game.braids())
}

test "saved marks that are out of order can't be read" {
  expect json.try_decode<Marking>(`{"size":9,"stretches":[{"start":0},{"start":4}]}`) is not none
  expect json.try_decode<Marking>(`{"size":9,"stretches":[{"start":4},{"start":0}]}`) is none
}

test "a saved stretch that's sure can't be read without its name" {
  named = `{"size":9,"stretches":[{"start":0,"braider":"noor","is_sure":true}]}`
  expect json.try_decode<Marking>(named)?.is_sure_at(0) == true
  expect json.try_decode<Marking>(named.replace(`"braider":"noor",`, "")) is none
}

test "the notebook has one game for a challenge, and drops the one that was played longest ago" {
  var notebook = Notebook {}
  for number in 1..=50 { notebook.write(blank_game(number)) }
  orders = [Order { braider: :noor, setting }, Order { braider: :zuri, setting }]
  notebook.write(SavedGame { ..blank_game(1), orders, outcome: :won })
  notebook.write(blank_game(51))
  expect notebook.games.size == 50 and notebook.games[0].id.number == 3
  expect notebook.game_for(first_challenge)?.outcome == :won
  expect notebook.tally(:won) == 1 and notebook.tally(:lost) == 0
}

// Noor's and Zuri's samples, the first braid measured up to its 13th crossing, and given to Amara.
fn begun_game() -> SavedGame {
  var saved = blank_game(1)
  saved.orders = [Order { braider: :noor, setting }, Order { braider: :zuri, setting }]
  saved.lens.slide_to(10)
  saved.markings[0].name(0, :amara)
  saved
}

test "a tab keeps its unsaved games beside other tabs' saves, and only the oldest make room" {
  var before = Notebook {}
  for number in 1..=50 { before.write(blank_game(number)) }
  begun = List.filled_by(4, at => SavedGame { ..begun_game(), id: blank_game(at + 1).id })
  finished = SavedGame { ..begun[1], outcome: :lost }

  var mine = copy before, now = copy before
  for saved in [begun[0], begun[1], blank_game(51)] { mine.write(saved) }
  for saved in [finished, blank_game(52), begun[3]] { now.write(saved) }
  mine.take_up(before, now)

  // The other tabs had dropped no. 1, and they saved no. 2 while this one couldn't.
  expect mine.games[..45] == before.games[5..]
  expect mine.games[45..] == [finished, blank_game(52), begun[3], begun[0], blank_game(51)]
}

test "a link's game takes the place of one that it only adds to" {
  var carried = begun_game()
  match each(0..5) {
    0 => {}
    1 => carried.orders.push(Order { braider: :noor, setting })
    2 => carried.lens.slide_to(0)
    3 => carried.lens.place(2, 20)
    else => carried.markings[1].toggle_handover(9)
  }

  var notebook = Notebook { games: [begun_game(), blank_game(2)] }
  expect notebook.take_in(carried, false) == :nothing
  expect notebook.games == [blank_game(2), carried]
}

test "a link's game never replaces other samples" {
  var carried = begun_game()
  match each(0..4) {
    0 => carried.orders.truncate(1)
    1 => carried.orders.reverse()
    2 => carried.orders[1].setting.speed = :quick
    else => carried = blank_game(1)
  }

  var notebook = Notebook { games: [begun_game()] }
  expect notebook.take_in(carried, each(false, true)) == :samples
  expect notebook.games == [begun_game()]
}

test "a link's game needs leave to replace other measures or marks" {
  var carried = begun_game()
  match each(0..4) {
    0 => carried.lens = blank_game(1).lens
    1 => carried.markings = blank_game(1).markings
    2 => carried.markings[0].toggle_sure(0)
    else => carried.markings[0].toggle_handover(9)
  }

  var notebook = Notebook { games: [begun_game()] }
  expect notebook.take_in(carried, false) == :progress and notebook.games == [begun_game()]
  expect notebook.take_in(carried, true) == :nothing and notebook.games == [carried]
}

test "a link's game never replaces a finished one" {
  finished = SavedGame { ..begun_game(), outcome: :lost }
  var notebook = Notebook { games: [finished] }
  expect notebook.take_in(begun_game(), each(false, true)) == :verdict
  expect notebook.games == [finished]
}
