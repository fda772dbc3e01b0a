import ./braid { Braid }
import ./challenge { first_challenge }
import ./marking { Marking }

test "a game comes back from its saved text just as it was" (
  id: ChallengeId,
  orders: List<Order>,
  is_over: Bool,
  is_sure: Bool,
) {
  var game = Game(id), lens = Lens(game.braids())
  for order in orders { game.order(order.braider, order.setting) }

  var markings = copy game.markings
  for edit marking in markings {
    marking.name(0, :zuri)
    if is_sure { marking.toggle_sure(0) }
    marking.toggle_handover(17)
    if is_over { marking.name(17, :noor) }
  }

  game.mark(markings)
  game.hand_in()
  lens.place(2, 30)
  expect game.is_over() == is_over
  expect json.decode<SavedGame>(json.encode(SavedGame(game, lens))).replay() == (game, lens)
}

test "a saved game that was tampered with gives no extra samples, stray marks or early verdict" {
  other_game = Game(ChallengeId { number: 2, level: :beginners })
  saved = SavedGame {
    id: first_challenge,
    orders: List.filled(20, Order {
      braider: :noor,
      setting: Setting { speed: :slow, thickness: :thick },
    }),
    markings: [Marking(1), Marking(1), Marking(1)],
    lens: Lens(other_game.braids()
      .map(braid => Braid { ..braid, crossings: braid.crossings[..4] })),
    outcome: :won,
  }

  (game, lens) = saved.replay()
  expect game.samples.size == 6 and not game.is_over()
  expect game.markings == Game(first_challenge).markings and lens == Lens(game.braids())
}

test "saved marks that are out of order can't be read" {
  expect json.try_decode<Marking>(`{"size":9,"stretches":[{"start":0},{"start":4}]}`) is not none
  expect json.try_decode<Marking>(`{"size":9,"stretches":[{"start":4},{"start":0}]}`) is none
}

test "a saved stretch that's sure can't be read without its name" {
  named = `{"size":9,"stretches":[{"start":0,"braider":"noor","is_sure":true}]}`
  expect json.try_decode<Marking>(named)?.is_sure_at(0) == true
  expect json.try_decode<Marking>(named.replace(`"braider":"noor",`, "")) is none
}
