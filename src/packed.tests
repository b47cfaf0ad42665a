import ./geometry { max_coordinate }
import ./survey
import ./viewer

const two_fields = """
  corner a 0 0
  corner b 10.24 0
  corner c 10.24 -20.48
  corner d 0.001 -20.48 fixed
  corner e 20.48 -5.12
  corner p 1.024 -1.024
  corner q 2.048 -1.024
  corner r 2.048 -2.048
  parcel Zoë: a b c d
  hole p q r
  parcel Zoé: b e c
  """

// Both this program and the viewers that are already on phones have to read what's written.
fn expect_round_trip(plan: Plan) {
  bytes = encode(plan)
  expect decode(bytes) == plan
  expect viewer.read(bytes) == plan
}

fn with_checksum(take bytes: List<u8>) -> List<u8> {
  bytes.put_le32(crc.crc32(0, bytes))
  bytes
}

// Spaces are only there for the reader.
fn file_of(bits: Str) -> List<u8> {
  var out = low_bits.Writer.append_to(copy "PCL1".bytes)
  for bit in bits.replace(" ", "").bytes { out.put(bit - '0', 1) }
  with_checksum(out.finish())
}

// The main grid is at level 1, and there's one parcel, "A", with no holes and three corners.
const header = "100000 01  1 01 10000010  1  1"

// They're all new, at (0, 0), (2, 0) and (0, 2).
const triangle = "1 1 1 1   1 1 0010 1   1 1 01 0010"

test "the format, worked by hand" {
  plan = survey.parse("corner a 0 0\ncorner b 0.002 0\ncorner c 0 0.002\nparcel A: a b c").plan
  expect encode(plan) == file_of(header + triangle)
  expect decode(file_of(header + triangle)) == plan
}

test "shared corners, a hole, a monument and finer grids, worked by hand" {
  plan = survey.parse("""
    corner a -0.003 0 fixed
    corner b 3.84 0
    corner c 3.84 3.84
    corner d 0 3.84
    corner p 0.256 0.256
    corner q 0.256 1.024
    corner r 1.088 0.256
    corner e 8.192 -0.256
    corner f 6.001 3.84
    parcel A1: a b c d
    hole p q r
    parcel A2: b e f c
    parcel B: r q p
    """).plan
  file = file_of(
    [
      "000100 0011",                  // The main grid is at level 8, and there are three parcels.
      "1 0010 10000010 10001100 01",  // "A1" has one hole.
      "01",                           // Its outline has four corners.
      "1 000000001 1 000110 1",       // a is a monument, and 3 mm west of the origin.
      "1 1 000000100000 1",           // b is 16 steps east, since a shifts right to step -1.
      "1 1 1 0000010111",             // c is 15 steps north.
      "1 1 0000011011 1",             // d is 15 steps west.
      "1",                            // The hole has three corners.
      "1 1 000100 0010",              // p is (2, 1) steps from a, where the outline closed.
      "1 1 1 000101",                 // q is 3 steps north.
      "1 001 0000010101 0000011110",  // r is two levels finer, and (13, -12) of those steps away.
      "01 01 01001100 1",             // "A2" shares one byte, and has no holes.
      "01",                           // It has four corners.
      "001 0010",                     // b is index 0 + 1.
      "1 1 000000101000 01",          // e is (17, -1) steps from b.
      // f is at level 0, and isn't a monument. It's (-2191, 4096) mm away, and by now the codes for
      // x and y both expect 4 bits.
      "1 000000001 0 0000000001101110001000 000000000010000000000000",
      "001 0010",         // c is index 1 + 1.
      "1 01 01000010 1",  // "B" has no holes.
      "1",                // It has three corners.
      "0001 0010",        // Two new corners have come since r.
      "01 01",            // q and p are guessed, as this ring walks the hole backward.
    ].join("")
  )
  expect encode(plan) == file
  expect decode(file) == plan and viewer.read(file) == plan
}

// Each map was saved by the first release, and its text is what that release unpacked. Never make
// these again. The village has holes, monuments, old corners and many grids, and the world has the
// widest numbers and a name that shares the most bytes.
const old_maps = embed "old_maps/"

fn old_file(name: Str) -> [u8] {
  (_, bytes) = old_maps.first_where(((each, _)) => each == name) else panic("no such file")
  bytes
}

test "maps that are already on phones stay readable" {
  name = each("village", "world")
  plan = decode(old_file("{name}.map"))
  expect survey.format(plan).bytes == old_file("{name}.txt")
  expect viewer.read(old_file("{name}.map")) == plan
  expect_round_trip(plan)
}

test "holes, monuments and names that differ inside a character come back" {
  plan = survey.parse(two_fields).plan
  expect_round_trip(plan)
}

test "the farthest corners and long names come back" {
  far = max_coordinate / 1000
  name = "n".repeat(300)
  corners = "corner a -{far} -{far}\ncorner b {far} -{far} fixed\ncorner c {far} {far}\n"
  plan = survey.parse("{corners}parcel {name}1: a b c\nparcel {name}2: a b c").plan
  expect_round_trip(plan)
}

test "any rings come back" (points: List<(Corner, Level)>, walks: List<List<u8>>) {
  var plan = Plan { corners: [], parcels: [] }
  for number, walk in walks {
    var ring = Ring()
    for step in walk + [0, 255, 7] {
      index = Int(step) % (plan.corners.size + 1)
      if index == plan.corners.size {
        (corner, level) = points.get(index) else (Corner { at: Point { x: index, y: 0 } }, 0)
        size = 1 << level
        at = Point { x: corner.at.x / size * size, y: corner.at.y / size * size }
        plan.corners.push(Corner { ..corner, at })
      }

      ring.push(index)
    }

    plan.parcels.push(Parcel { name: "lot {number}", rings: [ring] })
  }

  expect_round_trip(plan)
}

test "a file that's cut short, or has any bit flipped, is refused" {
  bytes = encode(survey.parse(two_fields).plan)
  for size in 0..bytes.size { expect decode(bytes[..size]) fails Damage(_) }
  for bit in 0..8 * bytes.size {
    var damaged = copy bytes
    damaged[bit / 8] ^= u8(1) << (bit % 8)
    expect decode(damaged) fails Damage(_)
  }
}

test "malformed contents are refused even with the right checksum" {
  bits = each(
    header,  // The ring is missing.
    header + triangle + "1",  // The padding isn't zero.
    header + triangle + "00000000",  // There's a byte too many.
    header + "01 01 01",  // Nothing can be guessed yet.
    header + "1 1 1 1   001 0010   01",  // Corner 1 doesn't exist yet.
    header + "1 1 1 1   0001 01   01",  // Nor does a corner before the first.
    header + "1 1 1 1   00001 1   01",  // There's no fifth kind of corner.
    header + "1 001 1 1   01 01",  // No grid is two levels finer.
    header + "1 1 {"0".repeat(41)}1{"0".repeat(40)} 1   01 01",  // The corner is too far out.
    // At level 40, 2^29 steps don't even fit in 64 bits.
    "000101 01  1 01 10000010  1  1   1 1 {"0".repeat(31)}1{"0".repeat(30)} 1   01 01",
    "111111 1",                                    // There's no level 63.
    "100000 01  1 01 01010000  1  1" + triangle,   // The name is a line feed.
    "100000 01  01 01 10000010  1  1" + triangle,  // There's no earlier name to share a byte with.
  )
  expect decode(file_of(bits)) fails Damage.malformed
}

test "a forged file is refused, or has rings that can be drawn" (position: u16, byte: u8) {
  var bytes = encode(survey.parse(two_fields).plan)
  bytes.truncate(bytes.size - 4)
  bytes[Int(position) % bytes.size] = byte
  plan = decode(with_checksum(bytes)) catch Damage(_) { return }
  expect plan.sides().all(side => side.from < plan.corners.size)
}
