// The game part of a link, which carries an unfinished game to another device. It's these bytes in
// hex, since a message may mangle anything but letters and digits:
//
// - one for each crossing of each braid
// - two for the lens's braid and crossing
// - one for each sample that the level allows, whether or not it's been ordered
// - four for a checksum of the challenge's name and all of those
//
// So all of a challenge's game parts have one length, and one that's cut short is never a game.
import codec
import crc
import ./braid { Braider, Setting, Speed, Thickness }
import ./challenge { ChallengeId, braid_count }
import ./game { Game }
import ./lens { Lens }
import ./marking { Marking, Stretch }
import ./saved_game { Order, SavedGame, comes_back, lens_fits }

// A crossing's byte adds up these. The last two are about the stretch that begins there.
const measured_bit: u8 = 1
const start_bit: u8 = 2
const sure_bit: u8 = 4
const name_step: u8 = 8

const checksum_size = 4

pub fn game_part(saved: SavedGame) -> Text { codec.hex(game_bytes(saved)) }

// Gives the whole of a game, or nothing.
pub fn read_game_part(id: ChallengeId, part: Str) -> SavedGame? {
  claim if result is some(saved) {
    saved.id == id and saved.outcome is none and game_part(saved) == part
  }

  // Opening it leaves nothing out.
  claim if result is some(saved) and saved.replay() returns opened {
    opened.0.samples.size == saved.orders.size
      and opened.0.markings == saved.markings
      and opened.1 == saved.lens
  }

  saved = try game_in(id, try codec.from_hex(part))

  // Writing it again tests the checksum, and that nothing was passed over.
  if game_part(saved) != part { return none }
  saved
}

// A game comes over just as it was, so it has the same lines, and gives an answer the same scores.
pub proof fn comes_over(game: Game, lens: Lens) {
  require lens_fits(lens, game) and not game.is_over()
  claim if SavedGame(game, lens) returns saved
      and game_part(saved) returns part
      and read_game_part(game.id(), part) returns found {
    found is some(carried)
      and if carried.replay() returns again { identical(again.0, game) and again.1 == lens }
  }

  if SavedGame(game, lens) returns saved {
    game_reads_back(saved)
    comes_back(game, lens)
  }
}

pub proof fn fits_a_message(game: Game, lens: Lens) {
  claim if SavedGame(game, lens) returns saved and game_part(saved) returns part {
    "&g=".size + part.size <= 400
  }
}

pub proof fn a_cut_part_is_no_game(game: Game, lens: Lens, cut: Str) {
  claim if SavedGame(game, lens) returns saved
      and game_part(saved) returns part
      and cut.size < part.size
      and read_game_part(game.id(), cut) returns found {
    found is none
  }
}

fn game_bytes(saved: SavedGame) -> List<u8> {
  body = braid_bytes(saved.markings[0], saved.lens.measured[0])
    + braid_bytes(saved.markings[1], saved.lens.measured[1])
    + braid_bytes(saved.markings[2], saved.lens.measured[2])
    + [u8(saved.lens.braid), u8(saved.lens.crossing)]
    + order_bytes(saved.orders, saved.id.level.sample_budget)
  body + checksum(saved.id, body)
}

fn game_in(id: ChallengeId, bytes: [u8]) -> SavedGame? {
  blank = Game(id).markings
  second = blank[0].size
  third = second + blank[1].size
  tip = third + blank[2].size
  end = tip + 2 + id.level.sample_budget
  if bytes.size != end + checksum_size { return none }

  braids = [bytes[..second], bytes[second..third], bytes[third..tip]]
  measured = List.filled_by(braid_count, index => braids[index].map(is_measured))
  SavedGame {
    id,
    orders: bytes[tip + 2..end].filter_map(order_in),
    markings: [try marking_in(braids[0]), try marking_in(braids[1]), try marking_in(braids[2])],
    lens: try Lens.of(bytes[tip], bytes[tip + 1], measured),
    outcome: none,
  }
}

proof fn game_reads_back(saved: SavedGame) {
  require saved.outcome is none and saved.orders.size <= saved.id.level.sample_budget
  require if Game(saved.id) returns blank {
    every index, marking in saved.markings {
      marking.size == blank.markings[index].size
        and saved.lens.measured[index].size == marking.size <= 56
    }
  }

  claim if game_bytes(saved) returns bytes and game_in(saved.id, bytes) returns found {
    found == saved
  }

  if game_bytes(saved) returns bytes and game_in(saved.id, bytes) returns _ {
    braid_reads_back(saved.markings[0], saved.lens.measured[0])
    braid_reads_back(saved.markings[1], saved.lens.measured[1])
    braid_reads_back(saved.markings[2], saved.lens.measured[2])
    spec second = saved.markings[0].size
    spec third = second + saved.markings[1].size
    spec tip = third + saved.markings[2].size
    spec budget = saved.id.level.sample_budget
    prove bytes[..second] == braid_bytes(saved.markings[0], saved.lens.measured[0])
    prove bytes[second..third] == braid_bytes(saved.markings[1], saved.lens.measured[1])
    prove bytes[third..tip] == braid_bytes(saved.markings[2], saved.lens.measured[2])
    prove bytes[tip + 2..tip + 2 + budget] == order_bytes(saved.orders, budget)
    prove bytes[tip] == saved.lens.braid and bytes[tip + 1] == saved.lens.crossing
  }
}

fn braid_bytes(marking: Marking, measured: [Bool]) -> List<u8> {
  List.filled_by(
    marking.size,
    at => crossing_byte(marking.stretches.first_where(it => it.start == at), measured[at]),
  )
}

fn crossing_byte(beginning: Stretch?, was_measured: Bool) -> u8 {
  claim is_measured(result) == was_measured
  claim every at: Int {
    stretch_in(result, at) == beginning.map(it => Stretch { ..it, start: at })
  }

  byte = if was_measured { measured_bit } else { 0 }
  stretch = beginning else return byte
  name = if stretch.braider is some(braider) { u8(Int(braider) + 1) } else { 0 }
  byte + start_bit + name * name_step + if stretch.is_sure { sure_bit } else { 0 }
}

fn is_measured(byte: u8) -> Bool { (byte & measured_bit) != 0 }

fn stretch_in(byte: u8, start: Int) -> Stretch? {
  if (byte & start_bit) == 0 { return none }
  Stretch {
    start,
    braider: Braider.all.get(Int(byte / name_step) - 1),
    is_sure: (byte & sure_bit) != 0,
  }
}

fn marking_in(bytes: [u8]) -> Marking? { Marking.of(bytes.size, stretches_in(bytes)) }

fn stretches_in(bytes: [u8]) -> List<Stretch> {
  claim result.strictly_sorted((one, other) => one.start < other.start)
  claim every stretch in result {
    0 <= stretch.start < bytes.size and stretch_in(bytes[stretch.start], stretch.start) == stretch
  }

  claim every at, byte in bytes {
    if stretch_in(byte, at) is some(stretch) { result.has(stretch) }
  }

  var stretches = List<Stretch>()
  for at, byte in bytes {
    if stretch_in(byte, at) is some(stretch) { stretches.push(stretch) }
  }

  stretches
}

proof fn braid_reads_back(marking: Marking, measured: [Bool]) {
  require measured.size == marking.size <= Size.max_items()
  claim if braid_bytes(marking, measured) returns bytes and marking_in(bytes) returns found {
    found == marking and bytes.map(is_measured) == measured
  }

  if braid_bytes(marking, measured) returns bytes and stretches_in(bytes) returns stretches {
    prove every stretch in marking.stretches {
      stretch_in(bytes[stretch.start], stretch.start) == stretch
    }

    same_members_sorted(stretches, marking.stretches, (one, other) => one.start < other.start)
  }
}

fn order_bytes(orders: [Order], budget: Size) -> List<u8> {
  claim result.size == budget
  claim if orders.size <= budget { result.filter_map(order_in) == orders }

  List.filled_by(budget, at => order_byte(orders.get(at)))
}

// There are 27 orders, which are numbered from 1.
fn order_byte(order: Order?) -> u8 {
  claim order_in(result) == order

  it = order else return 0
  u8(1 + Int(it.braider) * 9 + Int(it.setting.speed) * 3 + Int(it.setting.thickness))
}

fn order_in(byte: u8) -> Order? {
  if not (1 <= byte <= 27) { return none }
  number = Int(byte) - 1
  setting = Setting { speed: Speed.all[number / 3 % 3], thickness: Thickness.all[number % 3] }
  Order { braider: Braider.all[number / 9], setting }
}

// With the challenge in it, a part can't be taken for a game of another hairstyle.
fn checksum(id: ChallengeId, body: [u8]) -> List<u8> {
  var bytes = List<u8>()
  bytes.put_be32(crc.crc32(crc.crc32(0, "{id.level.name} {id.number}"), body))
  bytes
}
