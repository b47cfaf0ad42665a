// The packed viewing copy of a plan.
//
// A file is "PCL1", a stream of bits that's padded with zeros to a whole byte, and the CRC-32 of
// both, lowest byte first. Bits are written lowest first. Below, unary n is n zeros and a one, and
// each field in <brackets> has an adaptive code of its own (number_code.stet). Differences are
// zigzag coded, so that 0, -1, 1, -2 become 0, 1, 2, 3.
//
//   stream  the level of the main grid in 6 bits, <parcel count>, parcel...
//   parcel  <bytes shared with the last name>, <bytes that follow>, those bytes, <holes>, ring...
//   ring    <corner count less 3>, corner...
//   corner  unary 0: a new corner, which gets the next index, followed by its position
//           unary 1: the corner that's guessed (see Trail)
//           unary 2: an earlier corner, by <its index less that of the last one written this way>
//           unary 3: a recent corner, by <how many new corners have come since>
//
// A position is the main grid's level less its own in unary, then at level 0 a bit for a fixed
// monument, and then <x> and <y>. Those are the differences from the corner that was visited last,
// or at first from the origin, after shifting both points right by the level. A ring ends by
// visiting its first corner again.
import crc
import cursor
import leb128
import cursor/low_bits
import ./geometry { Coordinate, Point }
import ./grid { Level, level_of, max_level }
import ./number_code { Code, Number }
import ./plan { Corner, Parcel, Plan, Ring, can_draw, is_name }

pub const magic = "PCL1"

// This keeps a small file from decoding to a huge one.
const max_shared_bytes = 255

// The writer names an older corner by its index, since the next ones are likely to be near it.
const max_recent_age = 32

pub table Damage | message: Str {
  not_a_map      | "it isn't a packed map"
  bad_checksum   | "it's damaged or incomplete"
  malformed      | "its checksum is right, but its contents are malformed"
}

type Codes {
  parcels: Code = Code.new(),
  shared_bytes: Code = Code.new(),
  new_bytes: Code = Code.new(),
  holes: Code = Code.new(),
  corners: Code = Code.new(),
  index: Code = Code.new(),
  age: Code = Code.new(),
  x: Code = Code.new(),
  y: Code = Code.new(),
}

// What the writer and the reader both remember of the rings so far.
//
// Neighbors walk their shared boundary in opposite directions. So after a side from a to b, the
// guess for what follows b is a, unless that side was itself the guess for what follows a. A corner
// that no side has reached is its own guess, and the guess carries on from one ring to the next.
type Trail { guesses: List<Size> = [], last: Size = 0, last_by_index: Size = 0 }

fn Trail.guess(self) -> Size? { @guesses.get(@last) }

fn Trail.follow_side(edit self, to: Size) {
  if @guess() != to and edit @guesses.get(to) is some(guess) { guess = @last }
  @last = to
}

fn Trail.visit(edit self, corner: Size, starts_ring: Bool) {
  if corner == @guesses.size { @guesses.push(corner) }
  if starts_ring { @last = corner } else { @follow_side(corner) }
}

// Before the first corner, this is the origin.
fn Trail.last_point(self, corners_so_far: [Corner]) -> Point {
  if corners_so_far.get(@last) is some(corner) { corner.at } else { Point { x: 0, y: 0 } }
}

type Encoder {
  main_level: Level,
  out: low_bits.Writer = low_bits.Writer.append_to(copy magic.bytes),
  codes: Codes = Codes {},
  trail: Trail = Trail {},
}

// The plan's corners have to be numbered in the order of their first use, as a survey's are.
pub fn encode(plan: Plan) -> List<u8> {
  var encoder = Encoder { main_level: cheapest_main_level(plan.corners) }
  encoder.out.put(encoder.main_level, 6)
  encoder.codes.parcels.write(edit encoder.out, plan.parcels.size)
  for index, parcel in plan.parcels {
    encoder.write_name(parcel.name, if index > 0 { plan.parcels[index - 1].name[..] } else { "" })
    encoder.codes.holes.write(edit encoder.out, parcel.rings.size - 1)
    for ring in parcel.rings { encoder.write_ring(ring, plan.corners) }
  }

  var bytes = (take encoder.out).finish()
  bytes.put_le32(crc.crc32(0, bytes))
  bytes
}

fn stored_level(corner: Corner) -> Level {
  if corner.is_fixed { 0 } else { level_of(corner.at) }
}

// Each level saves a corner two bits, and each one that it falls short of the main grid costs one.
fn cheapest_main_level(corners: [Corner]) -> Level {
  var counts = [0; max_level + 1]
  for corner in corners { counts[stored_level(corner)] += 1 }

  var bits = [0; max_level + 1]
  for main in 0..=max_level {
    for level, count in counts { bits[main] += count * (main - 3 * min(level, main)) }
  }

  bits.find_min_by(total => total) else panic("there's at least one level")
}

fn Encoder.write_name(edit self, name: [u8], last_name: [u8]) {
  limit = min(min(name.size, last_name.size), max_shared_bytes)
  var shared = 0
  while shared < limit and name[shared] == last_name[shared] { shared += 1 }
  @codes.shared_bytes.write(edit @out, shared)
  @codes.new_bytes.write(edit @out, name.size - shared)
  for byte in name[shared..] { @out.put(byte, 8) }
}

fn Encoder.write_ring(edit self, ring: Ring, corners: [Corner]) {
  @codes.corners.write(edit @out, ring.size - 3)
  for i, corner in ring {
    if corner > @trail.guesses.size { panic("corners are numbered by their first use") }
    if corner == @trail.guesses.size {
      @out.unary(0)
      @write_position(corners[corner], @trail.last_point(corners[..corner]))
    } else if corner == @trail.guess() {
      @out.unary(1)
    } else {
      @write_earlier(corner)
    }

    @trail.visit(corner, starts_ring: i == 0)
  }

  @trail.follow_side(ring[0])
}

// In a survey that goes row by row, a parcel has corners from the row before and from the parcel
// before. With a way to name each kind, both take small numbers.
fn Encoder.write_earlier(edit self, corner: Size) {
  difference = zigzag(corner - @trail.last_by_index)
  age = @trail.guesses.size - 1 - corner
  if difference <= age or age > max_recent_age {
    @out.unary(2)
    @codes.index.write(edit @out, difference)
    @trail.last_by_index = corner
  } else {
    @out.unary(3)
    @codes.age.write(edit @out, age)
  }
}

fn Encoder.write_position(edit self, corner: Corner, last: Point) {
  level = min(stored_level(corner), @main_level)
  @out.unary(u32(@main_level - level))
  if level == 0 { @out.put(Int(corner.is_fixed), 1) }
  @codes.x.write(edit @out, zigzag((corner.at.x >> level) - (last.x >> level)), level)
  @codes.y.write(edit @out, zigzag((corner.at.y >> level) - (last.y >> level)), level)
}

fn zigzag(difference: Int) -> Number { Int(leb128.zigzag(difference)) }

fn from_zigzag(number: Number) -> Int {
  if number % 2 == 0 { number / 2 } else { -(number + 1) / 2 }
}

type Decoder {
  input: low_bits.Reader,
  main_level: Level,
  codes: Codes = Codes {},
  trail: Trail = Trail {},
  corners: List<Corner> = [],
}

spec fn Trail.is_within(self, corner_count: Int) -> Bool {
  @guesses.size == corner_count
    and (@last == 0 or @last < corner_count)
    and every guess in @guesses { guess < corner_count }
}

pub fn decode(bytes: [u8]) -> Plan fails Damage {
  claim never panics
  claim terminates
  claim if succeeds {
    bytes.size >= 8 and bytes.le32(bytes.size - 4) == crc.crc32(0, bytes[..bytes.size - 4])
  }

  // Even a forged map can't send whatever draws it to a corner that isn't there.
  claim if succeeds {
    every parcel in result.parcels { can_draw(parcel, result.corners.size) }
  }

  if not bytes.starts_with(magic) { fail :not_a_map }
  end = bytes.size - 4
  if end < magic.size or bytes.le32(end) != crc.crc32(0, bytes[..end]) { fail :bad_checksum }
  read_stream(bytes[magic.size..end]) catch cursor.Error(_) { fail :malformed }
}

// No count is trusted with memory. Lists grow as their items are read, and each item takes bits.
fn read_stream(stream: [u8]) -> Plan {
  claim if succeeds {
    every parcel in result.parcels { can_draw(parcel, result.corners.size) }
  }

  var input = low_bits.reader(stream)
  main_level = Level.of(input.unsigned(6)) else fail Damage.malformed
  var decoder = Decoder { input, main_level }, parcels = List<Parcel>(), name = ""
  for _ in 0..decoder.codes.parcels.read(edit decoder.input) {
    name = decoder.read_name(name)
    var rings = List<Ring>()
    for _ in 0..=decoder.codes.holes.read(edit decoder.input) { rings.push(decoder.read_ring()) }
    parcels.push(Parcel { name, rings })
  }

  if decoder.input.remaining() >= 8 or decoder.input.peek() != 0 { fail Damage.malformed }
  Plan { corners: take decoder.corners, parcels }
}

fn Decoder.read_name(edit self, last_name: [u8]) -> Text {
  shared = @codes.shared_bytes.read(edit @input)
  if shared > min(last_name.size, max_shared_bytes) { fail Damage.malformed }
  var bytes = copy last_name[..shared]
  for _ in 0..@codes.new_bytes.read(edit @input) { bytes.push(u8(@input.unsigned(8))) }
  name = bytes.into_text() else fail Damage.malformed
  if not is_name(name) { fail Damage.malformed }
  name
}

fn Decoder.read_ring(edit self) -> Ring {
  proved require @trail.is_within(@corners.size)
  claim if succeeds {
    @trail.is_within(@corners.size) and @corners.size >= old @corners.size
  }

  claim if succeeds {
    result.size >= 3 and every corner in result { corner < @corners.size }
  }

  more = 2 + @codes.corners.read(edit @input)
  first = @read_corner()
  @trail.visit(first, starts_ring: true)
  var ring: Ring = [first]
  for _ in 0..more {
    corner = @read_corner()
    @trail.visit(corner, starts_ring: false)
    ring.push(corner)
  }

  @trail.follow_side(first)
  ring
}

fn Decoder.read_corner(edit self) -> Size {
  match @input.unary() {
    0 => {
      corner = @read_position(@trail.last_point(@corners))
      @corners.push(corner)
      @corners.size - 1
    }
    1 => @trail.guess() else fail Damage.malformed
    2 => {
      corner = @trail.last_by_index + from_zigzag(@codes.index.read(edit @input))
      if not 0 <= corner < @corners.size { fail Damage.malformed }
      @trail.last_by_index = corner
      corner
    }
    3 => Size.of(@corners.size - 1 - @codes.age.read(edit @input)) else fail Damage.malformed
    else => fail Damage.malformed
  }
}

fn Decoder.read_position(edit self, last: Point) -> Corner {
  level = Level.of(@main_level - @input.unary()) else fail Damage.malformed
  is_fixed = level == 0 and @input.unsigned(1) == 1
  x = offset(last.x, @codes.x.read(edit @input, level), level)
  y = offset(last.y, @codes.y.read(edit @input, level), level)
  Corner { at: Point { x, y }, is_fixed }
}

fn offset(last: Coordinate, difference: Number, level: Level) -> Coordinate {
  steps = (last >> level) + from_zigzag(difference)
  Coordinate.of(steps.checked_mul(1 << level) else fail Damage.malformed) else fail Damage.malformed
}
