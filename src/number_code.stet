// A bit code for whole numbers, which adapts to the size of the ones that it has seen.
//
// A number is written against an expected width of k bits. It begins with a 0 for each bit that it
// has beyond k, and then a 1. If it fits in k bits, those follow. Otherwise, all its bits but the
// highest follow. Bits are written lowest first.
import cursor
import cursor/low_bits

must not panic

const max_width = 56

pub type Number = Int where 0 <= it < 1 << max_width
type Width = Int where 0 <= it <= max_width

// How many low bits have been shifted off a number. Lengths on different grids can then share one
// code, since it learns their widths from before the shift.
pub type Scale = Int where 0 <= it <= 40

// The average moves a sixteenth of the way to each number's width, and is kept in 256ths of a bit.
pub type Code { average_width: Int = 0 } where 0 <= average_width <= 256 * max_width

pub fn Code.new() -> Code { Code {} }

fn Code.expected_width(self, scale: Scale) -> Width { max((@average_width + 128) / 256 - scale, 0) }

fn Code.learn(edit self, number: Number, scale: Scale) {
  width = min(u64(number).bit_width() + scale, max_width)
  @average_width = (15 * @average_width + 256 * width) / 16
}

pub fn Code.write(edit self, edit out: low_bits.Writer, number: Number, scale: Scale = 0) {
  expected = @expected_width(scale)
  extra = max(u64(number).bit_width() - expected, 0)
  count = expected + max(extra - 1, 0)
  out.unary(u32(extra))
  out.put(number, min(count, 32))
  if count > 32 { out.put(number >> 32, count - 32) }
  @learn(number, scale)
}

pub fn Code.read(edit self, edit input: low_bits.Reader, scale: Scale = 0) -> Number {
  expected = @expected_width(scale)
  extra = input.unary()
  if extra > max_width - expected {
    fail cursor.Error { offset: input.position / 8, kind: :too_large }
  }

  count = expected + max(extra - 1, 0)
  rest = input.unsigned(count)
  number = if extra == 0 { rest } else { (1 << count) + rest }
  @learn(number, scale)
  number
}

test "the code, worked by hand" {
  // With no bits expected, 0 is 1, and 6 is 0001 and then 01.
  var out = low_bits.Writer.new(), code = Code.new()
  for number in [0, 6] { code.write(edit out, number) }
  expect out.finish() == [0b10_1000_1]
}

test "numbers read back as they were written" (numbers: List<(Number, Scale)>) {
  var out = low_bits.Writer.new(), writing = Code.new(), reading = Code.new()
  for (number, scale) in numbers { writing.write(edit out, number, scale) }
  bytes = out.finish()
  var input = low_bits.reader(bytes)
  for (number, scale) in numbers { expect reading.read(edit input, scale) == number }
  expect input.remaining() < 8
}

test "a long run of the widest numbers costs one bit more than their width" {
  var out = low_bits.Writer.new(), code = Code.new()
  for _ in 0..1000 { code.write(edit out, (1 << max_width) - 1) }
  expect 1000 * 57 <= 8 * out.finish().size < 1000 * 58
}

test "a number that's too wide is refused" {
  var input = low_bits.reader([0, 0, 0, 0, 0, 0, 0, 0, 255, 255]), code = Code.new()
  expect code.read(edit input) fails cursor.Error { kind: :too_large, .. }
}
