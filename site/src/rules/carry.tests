import ../helpers/seniors_77
import ./challenge { BraidIndex }
import ./guide { guides_for }

// Each move but an order is made under the lens.
type Move =
  | order(Order)
  | place(BraidIndex, u8)
  | slide(u8)
  | toggle_handover
  | name(Braider)
  | toggle_sure

fn played(id: ChallengeId, moves: [Move]) -> (Game, Lens) {
  var game = Game(id), lens = Lens(game.braids())
  for move in moves {
    var markings = copy game.markings
    match move {
      :order(order) => game.order(order.braider, order.setting)
      :place(braid, crossing) => lens.place(braid, crossing % 56)
      :slide(crossing) => lens.slide_to(crossing % 56)
      :toggle_handover => markings[lens.braid].toggle_handover(lens.crossing)
      :name(braider) => markings[lens.braid].name(lens.crossing, braider)
      :toggle_sure => markings[lens.braid].toggle_sure(lens.crossing)
    }

    game.mark(markings)
  }

  (game, lens)
}

fn zuris_game() -> SavedGame {
  setting = Setting { speed: :quick, thickness: :fine }
  orders = Braider.all.map(braider => Move.order(Order { braider, setting }))
  marks: List<Move> = [:slide(8), :toggle_handover, :slide(7), :name(:zuri), :toggle_sure]
  (game, lens) = played(seniors_77.id, orders + [:place(1, 39), :slide(0)] + marks)
  SavedGame(game, lens)
}

test "after any moves, a game comes over with the same samples, marks, lens and lines" (
  id: ChallengeId,
  moves: List<Move>,
) {
  (game, lens) = played(id, moves)
  part = game_part(SavedGame(game, lens))
  expect part.size <= 400 and part.bytes.all(byte => byte is '0'..='9' | 'a'..='z')
  again = read_game_part(id, part)?.replay() else panic("it wasn't read")
  expect again == (game, lens) and guides_for(again.0, again.1) == guides_for(game, lens)
}

// This was worked out by hand from the format. Links that have been sent need it to stay so.
test "a game part is written as it always was" {
  braids = [
    "0301010101" + "00".repeat(51),
    "1f" + "01".repeat(7) + "03" + "01".repeat(31),
    "02" + "00".repeat(47),
  ]
  expect game_part(zuris_game()) == braids.join("") + "0107" + "0710190000" + "9ab059c1"
}

test "every order comes over as itself" {
  setting = Setting { speed: each(Speed.all), thickness: each(Thickness.all) }
  saved = SavedGame {
    ..zuris_game(),
    orders: Braider.all.map(braider => Order { braider, setting }),
  }

  expect read_game_part(seniors_77.id, game_part(saved)) == saved
}

test "a part that's cut short anywhere, or has more after it, can't be read" {
  set_time_limit(2m)
  part = game_part(zuris_game())
  for size in 0..part.size { expect read_game_part(seniors_77.id, part[..size]) is none }
  for more in [".", "0", "00", part] { expect read_game_part(seniors_77.id, part + more) is none }
}

test "a part with any one character changed can't be read" {
  set_time_limit(2m)
  part = game_part(zuris_game())
  for at in 0..part.size {
    other = if part[at] == '0' { "1" } else { "0" }
    expect read_game_part(seniors_77.id, part[..at] + other + part[at + 1..]) is none
  }
}

test "a part can't be read as another challenge's, even one with braids of the same sizes" {
  sizes = Game(seniors_77.id).markings.map(marking => marking.size)
  others = List.filled_by(40, index => ChallengeId { number: index + 1, level: :seniors })
  expect others.any(id => Game(id).markings.map(marking => marking.size) == sizes)
  part = game_part(zuris_game())
  for id in others { expect read_game_part(id, part) is none }
}

// Braid 1 has the first 56 bytes, the lens has 144 and 145, and the orders follow.
test "a part that's no game can't be read, though its checksum is right" {
  (at, byte) = each(
    (0, 1),     // No stretch begins at the root.
    (0, 7),     // A sure stretch has no name.
    (0, 35),    // There's no fourth student.
    (9, 8),     // A name has no stretch.
    (144, 3),   // There's no fourth braid.
    (145, 40),  // The lens is past the tip.
    (148, 28),  // There's no such order.
    (146, 0),   // The second sample has no first.
  )

  bytes = codec.from_hex(game_part(zuris_game())) else panic("it isn't hex")
  var body = bytes[..bytes.size - checksum_size].list()
  expect read_game_part(seniors_77.id, codec.hex(body + checksum(seniors_77.id, body))) is not none
  body[at] = u8(byte)
  expect read_game_part(seniors_77.id, codec.hex(body + checksum(seniors_77.id, body))) is none
}
