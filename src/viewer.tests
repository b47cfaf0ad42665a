// A phone's reader of PCL1 maps, written from the description of the format. It shares no code with
// packed.stet or number_code.stet, so those can't drift from the format together.
//
// It stands for the viewers that are already on phones. So when a test that uses it fails, don't
// change it: mend the program, or give the new format a new name.
import ./geometry { Point }
import ./plan { Corner, Parcel, Plan, Ring }

type Stream { bytes: [u8], position: Int, average_widths: Map<Text, Int> = Map() }

fn Stream.bits(edit self, count: Int) -> Int {
  var number = 0
  for place in 0..count {
    number += ((Int(@bytes[@position / 8]) >> (@position % 8)) & 1) << place
    @position += 1
  }

  number
}

fn Stream.unary(edit self) -> Int {
  var zeros = 0
  while @bits(1) == 0 { zeros += 1 }
  zeros
}

fn Stream.number(edit self, field: Str, level: Int = 0) -> Int {
  average = @average_widths.get(field) else 0
  expected = max((average + 128) / 256 - level, 0)
  width = expected + @unary()
  number = if width == expected { @bits(width) } else { (1 << (width - 1)) + @bits(width - 1) }
  @average_widths[field] = (15 * average + 256 * min(u64(number).bit_width() + level, 56)) / 16
  number
}

fn Stream.difference(edit self, field: Str, level: Int = 0) -> Int {
  number = @number(field, level)
  if number % 2 == 0 { number / 2 } else { -(number / 2) - 1 }
}

fn Stream.position(edit self, main_level: Int, from: Point) -> Corner {
  level = main_level - @unary()
  is_fixed = level == 0 and @bits(1) == 1
  step = 1 << level
  x = (from.x.floor_div(step) + @difference("x", level)) * step
  y = (from.y.floor_div(step) + @difference("y", level)) * step
  Corner { at: Point { x, y }, is_fixed }
}

fn checksum(bytes: [u8]) -> u32 {
  var sum: u32 = 0xffff_ffff
  for byte in bytes {
    sum ^= byte
    for _ in 0..8 {
      sum = if (sum & 1) == 1 { (sum >> 1) ^ 0xedb8_8320 } else { sum >> 1 }
    }
  }

  ~sum
}

pub fn read(file: [u8]) -> Plan {
  end = file.size - 4
  expect file.starts_with("PCL1") and file.le32(end) == checksum(file[..end])

  var stream = Stream { bytes: file[4..end], position: 0 }, plan = Plan { corners: [], parcels: [] }
  var name = List<u8>(), guesses = List<Int>(), last = 0, last_by_index = 0
  main_level = stream.bits(6)
  for _ in 0..stream.number("parcel count") {
    name.truncate(stream.number("bytes shared"))
    for _ in 0..stream.number("bytes that follow") { name.push(u8(stream.bits(8))) }

    var rings = List<Ring>()
    for _ in 0..=stream.number("holes") {
      var ring = Ring()
      for i in 0..3 + stream.number("corner count") {
        var corner = plan.corners.size
        match stream.unary() {
          0 => {
            from = plan.corners.get(last)?.at else Point { x: 0, y: 0 }
            plan.corners.push(stream.position(main_level, from))
            guesses.push(corner)
          }
          1 => corner = guesses[last]
          2 => {
            last_by_index += stream.difference("index")
            corner = last_by_index
          }
          3 => corner -= 1 + stream.number("age")
          else => panic("there are four kinds of corner")
        }

        if i > 0 and guesses[last] != corner { guesses[corner] = last }
        last = corner
        ring.push(corner)
      }

      if guesses[last] != ring[0] { guesses[ring[0]] = last }
      last = ring[0]
      rings.push(ring)
    }

    plan.parcels.push(Parcel { name: name.utf8() else panic("names are UTF-8"), rings })
  }

  expect stream.bits(-stream.position & 7) == 0 and stream.position == 8 * stream.bytes.size
  plan
}
