import random
import ./geometry { max_coordinate }
import ./tolerance { SixPlaces }

const corners = """
  # A yard with a well in it.
  corner spare 7 7
  corner d 0 10
  corner c 10.5 10 fixed
  corner b 10 -0.001
  corner a 0 0

  corner p 1 1
  corner q 2 1
  corner r 1 2

  """

test "rings are turned, and corners are numbered by their first use" {
  survey =
    parse("{corners}parcel Lot 7:1 : a d c b a\r\n\thole p q r\nparcel well: p q r\nallow 0%")
  expect survey.corner_names == ["a", "b", "c", "d", "p", "r", "q"]
  expect survey.tolerances == [none, :percent(0)]
  expect survey.unused_corners == 1

  text = """
    corner 1 0.000 0.000
    corner 2 10.000 -0.001
    corner 3 10.500 10.000 fixed
    corner 4 0.000 10.000
    corner 5 1.000 1.000
    corner 6 1.000 2.000
    corner 7 2.000 1.000
    parcel Lot 7:1: 1 2 3 4
    hole 5 6 7
    parcel well: 5 7 6

    """
  expect format(survey.plan) == text
  expect parse(text).plan == survey.plan
}

test "each mistake is reported with its line" {
  cases: List<(Text, Text)> = [
    ("field x: a b c", "expected corner, parcel, hole or allow, but found field"),
    ("corner e 1", "expected corner NAME X Y, with or without fixed after it"),
    ("corner e 1 2 fix", "expected corner NAME X Y, with or without fixed after it"),
    ("corner e:1 1 2", "a corner's name can't have a colon"),
    ("corner a 1 2", "there's already a corner a"),
    ("corner e 1.0001 2", "1.0001 isn't meters with at most 3 decimals"),
    ("corner e 1 2,5", "2,5 isn't meters with at most 3 decimals"),
    ("corner e 1 -1000000000.001", "-1000000000.001 is beyond a million kilometers"),
    ("parcel x a b c", "expected parcel NAME: CORNERS"),
    ("parcel : a b c", "a parcel needs a name, with no control characters"),
    ("parcel x: a b c\nparcel x: a c d", "there's already a parcel x"),
    ("parcel x: a b z", "no earlier line gives corner z"),
    ("parcel x: a b c // was: a b z", "no earlier line gives corner z"),
    ("parcel x: a b c // see: ", "a boundary needs at least three corners"),
    ("parcel x:", "a boundary needs at least three corners"),
    ("parcel x: a b a", "a boundary needs at least three corners"),
    ("parcel x: a b c b d", "the boundary passes corner b twice"),
    ("parcel x: a p spare", "the boundary encloses no area, or crosses itself"),
    ("hole p q r", "a hole has to follow its parcel"),
    ("parcel x: p q r\nhole p q r", "this hole leaves its parcel no area"),
    ("allow 1%", "an allowance has to follow its parcel"),
    ("parcel x: a b c\nallow 1%\nallow 2%", "this parcel already has an allowance"),
    ("parcel x: a b c\nallow 1", "an allowance {Tolerance.misfit}"),
    ("# nothing", "the survey ends without any parcel"),
  ]
  for (lines, message) in cases {
    text = corners + lines
    expect parse(text) fails Mistake(mistake)
      and mistake == Mistake { line: text.lines().size, message }
  }
}

test "a comment after a parcel's corners isn't taken for its boundary" {
  text = "{corners}parcel x: a b c d  # was: a b c"
  expect parse(text) fails Mistake(mistake)
    and mistake == Mistake { line: text.lines().size, message: "a comment needs a line of its own" }
}

test "a comment can't hide the next line behind a lone carriage return" {
  text = "{corners}parcel x: a b c d\n# disputed\rallow 0%"
  message = "this comment has a line break in it that isn't LF or CR LF"
  expect parse(text) fails Mistake(mistake)
    and mistake == Mistake { line: text.lines().size, message }
}

test "a name may still have colons, # and corners' names" {
  name = each("Lot #3", "Block A: north river lot #3", "Block: a #3", "Sheet 4: a", "#1: #2")
  expect parse("{corners}parcel {name}: a b c").plan.parcels[0].name == name
}

test "a name can't have two corners after a colon" {
  text = "{corners}parcel {each("Block: a b #3", "Sheet 4: a b c", "1:2:a a")}: a b c"
  expect parse(text) fails Mistake(mistake)
    and mistake.line == text.lines().size
    and mistake.message.contains("a colon and then two corners")
}

test "a parcel's line with several faults gets the message for the first in this order" {
  (line, message) = each(
    ("parcel x\u{7}: a b c # was: a b z", "a comment needs a line of its own"),
    ("parcel x\u{7}: a b c // was: a b z", "a parcel needs a name, with no control characters"),
    ("parcel x: a b c // was: a b z", "no earlier line gives corner z"),
  )
  expect parse(corners + line) fails Mistake(mistake) and mistake.message == message
}

test "a damaged survey is read or refused, without a panic" (position: u16, byte: u8?) {
  var bytes = copy "{corners}parcel x: a b c d\nhole p q r\nallow 1m2\n".bytes
  index = Int(position) % bytes.size
  if byte is some(new) { bytes[index] = new } else { bytes.truncate(index) }
  survey = parse(bytes.utf8_lossy()) catch Mistake(_) { return }
  expect parse(format(survey.plan)).plan == survey.plan
}

test "a coordinate is read exactly, however it's spelled" {
  (word, millimeters) = each(
    ("-0.001", -1),
    ("-0.5", -500),
    ("-.5", -500),
    ("-12.034", -12_034),
    ("-0", 0),
    ("+7", 7000),
    ("007.", 7000),
    ("1.2300", 1230),
    ("4.1e6", 4_100_000_000),
    ("-1000000000", -max_coordinate),
  )
  survey = parse("corner a {word} {word}\ncorner b 1 0\ncorner c 0 3\nparcel p: a b c")
  expect survey.plan.corners[0] == Corner { at: Point { x: millimeters, y: millimeters } }
}

test "a byte order mark is skipped" {
  expect parse("\u{feff}{corners}parcel x: a b c") == parse("{corners}parcel x: a b c")
}

// Writes a survey in any of the ways that README.md allows, and notes what it means.
type Author {
  rng: random.Rng,
  text: Text = "",
  plan: Plan = Plan { corners: [], parcels: [] },  // Its corners are in the order of their lines.
  tolerances: List<Tolerance?> = [],
}

fn Author.pick(edit self, choices: [Str]) -> Text { choices[@rng.below(choices.size)] }

fn Author.write_line(edit self, words: [Text]) {
  @text.add(@pick(["", "", "\n", "# allow 7%\n", " #hole c0 c1 c2\r\n"]))
  @text.add(@pick(["", " \t"]))
  @text.add(words.join(@pick([" ", "  ", "\t"])))
  @text.add(@pick(["\n", " \n", "\r\n"]))
}

fn Author.meters(edit self, millimeters: Int) -> Text {
  sign = if millimeters < 0 { "-" } else { @pick(["", "+"]) }
  text = "{sign}{millimeters.abs() / 1000}.{(millimeters.abs() % 1000).zero_pad(3)}"
  if @rng.below(2) == 0 { text } else { text.without_trailing_zeros() }
}

fn Author.write_corner(edit self, x: Coordinate, y: Coordinate) -> Size {
  is_fixed = @rng.below(3) == 0
  var words: List<Text> = ["corner", "c{@plan.corners.size}", @meters(x), @meters(y)]
  if is_fixed { words.push("fixed") }
  @write_line(words)
  @plan.corners.push(Corner { at: Point { x, y }, is_fixed })
  @plan.corners.size - 1
}

fn Author.write_ring(edit self, start: [Text], ring: Ring) {
  var listed = if @rng.below(2) == 0 { copy ring } else { ring[..1] + ring[1..].reversed() }
  if @rng.below(2) == 0 { listed.push(ring[0]) }
  @write_line(start + listed.map(corner => "c{corner}"))
}

// Each parcel is a quadrilateral around the origin, with a corner in each quadrant, and may share
// those of the parcel before. Reading doesn't look for overlaps.
fn Author.write_parcel(edit self) {
  var outline = Ring()
  for i, (east, north) in [(1, 1), (-1, 1), (-1, -1), (1, -1)] {
    span = [900, 100_000, max_coordinate - 100][@rng.below(3)]
    outline.push(
      if @plan.parcels.last() is some(last) and @rng.below(2) == 0 {
        last.rings[0][i]
      } else {
        @write_corner(east * (100 + @rng.below(span)), north * (100 + @rng.below(span)))
      }
    )
  }

  name = "{@pick(["lot", "hole", "# allow: 1%", "Zoë  fixed"])} {@plan.parcels.size}"
  @write_ring(["parcel", "{name}:"], outline)
  var rings: List<Ring> = [outline], tolerance: Tolerance? = none
  for _ in 0..@rng.below(5) {
    (x, y) = (@rng.below(20) - 10, @rng.below(20) - 10)
    if @rng.below(2) == 0 {
      hole: Ring = [@write_corner(x, y), @write_corner(x, y + 2), @write_corner(x + 3, y)]
      @write_ring(["hole"], hole)
      rings.push(hole)
    } else if tolerance is none {
      thousandths = @rng.below(100_001)
      is_share = @rng.below(2) == 0
      @write_line(["allow", @meters(thousandths) + if is_share { "%" } else { "m2" }])
      amount = SixPlaces.units(1000 * thousandths)
      tolerance = if is_share { :percent(amount) } else { :square_meters(amount) }
    } else {
      _ = @write_corner(x, y)  // No parcel uses this one.
    }
  }

  @plan.parcels.push(Parcel { name, rings })
  @tolerances.push(tolerance)
}

test "a survey is read as its author meant it" (seed: u32) {
  var author = Author { rng: random.new(seed) }
  for _ in 0..=seed % 6 { author.write_parcel() }
  survey = parse(author.text)

  var used = List<Size>(), parcels = copy author.plan.parcels
  for edit parcel in parcels {
    for edit ring in parcel.rings {
      for edit corner in ring {
        used.push_unique(corner)
        corner = used.find(corner) else panic("it's listed")
      }
    }
  }

  var unused_monuments = List<Monument>()
  for i, corner in author.plan.corners {
    if corner.is_fixed and not used.has(i) {
      unused_monuments.push(Monument { name: "c{i}", at: corner.at })
    }
  }

  expect survey == Survey {
    plan: Plan { corners: used.map(corner => author.plan.corners[corner]), parcels },
    corner_names: used.map(corner => "c{corner}"),
    tolerances: author.tolerances,
    unused_corners: author.plan.corners.size - used.size,
    unused_monuments,
  }
}

// People often keep an old line, or a part of one, in a comment.
test "a comment after a line is refused, or changes nothing" (seed: u32) {
  var author = Author { rng: random.new(seed) }
  for _ in 0..=seed % 3 { author.write_parcel() }
  text = copy author.text
  lines = text.lines()
  for i, line in lines {
    mark = author.pick(["#", "#", "//", ";", "--", "(", "/*", "was"])
    start = author.pick([" ", "\t", ""]) + mark + author.pick(["", " ", " 2026: was ", ": "])
    comment = start + author.pick(lines[..=i])
    changed = "{lines[..i].join("\n")}\n{line}{comment}\n{lines[i + 1..].join("\n")}"
    survey = parse(changed) catch Mistake(_) { continue }
    expect survey == parse(text)
  }
}

// These are all of Unicode's line breaks but LF and CR LF.
test "a line that ends another way is refused, or read as usual" (seed: u32) {
  var author = Author { rng: random.new(seed) }
  for _ in 0..=seed % 3 { author.write_parcel() }
  text = copy author.text
  lines = text.lines()
  for i in 1..lines.size {
    ending = author.pick(["\r", "\u{b}", "\u{c}", "\u{85}", "\u{2028}", "\u{2029}"])
    changed = "{lines[..i].join("\n")}{ending}{lines[i..].join("\n")}"
    survey = parse(changed) catch Mistake(_) { continue }
    expect survey == parse(text)
  }
}

// Whatever is joined to the end of a comment is part of it, so comments keep their endings.
test "a line that has lost its ending is refused, or read as usual" (seed: u32) {
  var author = Author { rng: random.new(seed) }
  for _ in 0..=seed % 4 { author.write_parcel() }
  lines = author.text.lines()
  for i in 1..lines.size {
    if lines[i - 1].trim().starts_with("#") { continue }
    survey = parse(lines[..i].join("\n") + lines[i..].join("\n")) catch Mistake(_) { continue }
    expect survey == parse(author.text)
  }
}

test "a name is refused just if a colon's next two words are earlier corners" (seed: u32) {
  var author = Author { rng: random.new(seed) }
  for _ in 0..20 {
    pieces: List<Text> = List.filled_by(author.rng.below(9), _ => {
      author.pick([":", ":", ": ", " ", "a", "a ", " b", "  spare ", "later ", "é"])
    })

    name = "x{pieces.join("")}".trim()
    swallows = List.filled_by(name.size, at => at).any(at => {
      name[at] == ':'
        and name[at + 1..].words().list() is [first, second, ..]
        and [first, second].all(word => word is "a" | "b" | "spare")
    })

    text = "{corners}parcel {name}: a b c\ncorner later 5 5"
    if swallows {
      expect parse(text) fails Mistake(mistake) and mistake.line == text.lines().size - 1
    } else {
      expect parse(text).plan.parcels[0].name == name
    }
  }
}
