// The game part of a link, which carries an unfinished game to another device. It's these bytes in
// hex, since a message may mangle anything but letters and digits:
//
// - one for each crossing of each braid
// - two for the lens's braid and crossing
// - one for each sample that the level allows, whether or not it's been ordered
// - four for a checksum of the challenge's name and all of those
//
// So all of a challenge's game parts have one length, and one that's cut short is never a game.
import codec
import crc
import ./braid { Braider, Setting, Speed, Thickness }
import ./challenge { ChallengeId, braid_count }
import ./game { Game }
import ./lens { Lens }
import ./marking { Marking, Stretch }
import ./notebook { Order, Page }

// A crossing's byte adds up these. The last two are about the stretch that begins there.
const measured_bit: u8 = 1
const start_bit: u8 = 2
const sure_bit: u8 = 4
const name_step: u8 = 8

const checksum_size = 4

pub fn game_part(page: Page) -> Text {
  body = braid_bytes(page.markings[0], page.lens.measured[0])
    + braid_bytes(page.markings[1], page.lens.measured[1])
    + braid_bytes(page.markings[2], page.lens.measured[2])
    + [u8(page.lens.braid), u8(page.lens.crossing)]
    + List.filled_by(page.id.level.sample_budget, at => order_byte(page.orders.get(at)))
  codec.hex(body + checksum(page.id, body))
}

// Gives the whole of a game, or nothing.
pub fn read_game_part(id: ChallengeId, part: Str) -> Page? {
  page = try page_in(id, try codec.from_hex(part))

  // Writing it again tests the checksum, and that nothing was passed over.
  if game_part(page) != part { return none }
  page
}

fn page_in(id: ChallengeId, bytes: [u8]) -> Page? {
  blank = Game(id).markings
  second = blank[0].size
  third = second + blank[1].size
  tip = third + blank[2].size
  end = tip + 2 + id.level.sample_budget
  if bytes.size != end + checksum_size { return none }

  braids = [bytes[..second], bytes[second..third], bytes[third..tip]]
  measured = List.filled_by(braid_count, index => braids[index].map(is_measured))
  Page {
    id,
    orders: bytes[tip + 2..end].filter_map(order_in),
    markings: [try marking_in(braids[0]), try marking_in(braids[1]), try marking_in(braids[2])],
    lens: try Lens.of(bytes[tip], bytes[tip + 1], measured),
    outcome: none,
  }
}

fn braid_bytes(marking: Marking, measured: [Bool]) -> List<u8> {
  List.filled_by(
    marking.size,
    at => crossing_byte(marking.stretches.first_where(it => it.start == at), measured[at]),
  )
}

fn crossing_byte(beginning: Stretch?, was_measured: Bool) -> u8 {
  byte = if was_measured { measured_bit } else { 0 }
  stretch = beginning else return byte
  name = if stretch.braider is some(braider) { u8(Int(braider) + 1) } else { 0 }
  byte + start_bit + name * name_step + if stretch.is_sure { sure_bit } else { 0 }
}

fn is_measured(byte: u8) -> Bool { (byte & measured_bit) != 0 }

fn stretch_in(byte: u8, start: Int) -> Stretch? {
  if (byte & start_bit) == 0 { return none }
  Stretch {
    start,
    braider: Braider.all.get(Int(byte / name_step) - 1),
    is_sure: (byte & sure_bit) != 0,
  }
}

fn marking_in(bytes: [u8]) -> Marking? {
  var stretches = List<Stretch>()
  for at, byte in bytes {
    if stretch_in(byte, at) is some(stretch) { stretches.push(stretch) }
  }

  Marking.of(bytes.size, stretches)
}

// There are 27 orders, which are numbered from 1.
fn order_byte(order: Order?) -> u8 {
  it = order else return 0
  u8(1 + Int(it.braider) * 9 + Int(it.setting.speed) * 3 + Int(it.setting.thickness))
}

fn order_in(byte: u8) -> Order? {
  if not (1 <= byte <= 27) { return none }
  number = Int(byte) - 1
  setting = Setting { speed: Speed.all[number / 3 % 3], thickness: Thickness.all[number % 3] }
  Order { braider: Braider.all[number / 9], setting }
}

// With the challenge in it, a part can't be taken for a game of another hairstyle.
fn checksum(id: ChallengeId, body: [u8]) -> List<u8> {
  var bytes = List<u8>()
  bytes.put_be32(crc.crc32(crc.crc32(0, "{id.level.name} {id.number}"), body))
  bytes
}
