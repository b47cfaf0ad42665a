const corners = """
  # A yard with a well in it.
  corner spare 7 7
  corner d 0 10
  corner c 10.5 10 fixed
  corner b 10 -0.001
  corner a 0 0

  corner p 1 1
  corner q 2 1
  corner r 1 2

  """

test "rings are turned, and corners are numbered by their first use" {
  survey =
    parse("{corners}parcel Lot 7:1 : a d c b a\r\n\thole p q r\nparcel well: p q r\nallow 0%")
  expect survey.corner_names == ["a", "b", "c", "d", "p", "r", "q"]
  expect survey.tolerances == [none, :percent(0)]
  expect survey.unused_corners == 1

  text = """
    corner 1 0.000 0.000
    corner 2 10.000 -0.001
    corner 3 10.500 10.000 fixed
    corner 4 0.000 10.000
    corner 5 1.000 1.000
    corner 6 1.000 2.000
    corner 7 2.000 1.000
    parcel Lot 7:1: 1 2 3 4
    hole 5 6 7
    parcel well: 5 7 6

    """
  expect format(survey.plan) == text
  expect parse(text).plan == survey.plan
}

test "each mistake is reported with its line" {
  cases: List<(Text, Text)> = [
    ("field x: a b c", "expected corner, parcel, hole or allow, but found field"),
    ("corner e 1", "expected corner NAME X Y, with or without fixed after it"),
    ("corner e 1 2 fix", "expected corner NAME X Y, with or without fixed after it"),
    ("corner e:1 1 2", "a corner's name can't have a colon"),
    ("corner a 1 2", "there's already a corner a"),
    ("corner e 1.0001 2", "1.0001 isn't meters with at most 3 decimals"),
    ("corner e 1 2,5", "2,5 isn't meters with at most 3 decimals"),
    ("corner e 1 -1000000000.001", "-1000000000.001 is beyond a million kilometers"),
    ("parcel x a b c", "expected parcel NAME: CORNERS"),
    ("parcel : a b c", "a parcel needs a name, with no control characters"),
    ("parcel x: a b c\nparcel x: a c d", "there's already a parcel x"),
    ("parcel x: a b z", "no earlier line gives corner z"),
    ("parcel x:", "a boundary needs at least three corners"),
    ("parcel x: a b a", "a boundary needs at least three corners"),
    ("parcel x: a b c b d", "the boundary passes corner b twice"),
    ("parcel x: a p spare", "the boundary encloses no area, or crosses itself"),
    ("hole p q r", "a hole has to follow its parcel"),
    ("parcel x: p q r\nhole p q r", "this hole leaves its parcel no area"),
    ("allow 1%", "an allowance has to follow its parcel"),
    ("parcel x: a b c\nallow 1%\nallow 2%", "this parcel already has an allowance"),
    ("parcel x: a b c\nallow 1", "an allowance {Tolerance.misfit}"),
    ("# nothing", "the survey ends without any parcel"),
  ]
  for (lines, message) in cases {
    text = corners + lines
    expect parse(text) fails Mistake(mistake)
      and mistake == Mistake { line: text.lines().size, message }
  }
}

test "a damaged survey is read or refused, without a panic" (position: u16, byte: u8?) {
  var bytes = copy "{corners}parcel x: a b c d\nhole p q r\nallow 1m2\n".bytes
  index = Int(position) % bytes.size
  if byte is some(new) { bytes[index] = new } else { bytes.truncate(index) }
  survey = parse(bytes.utf8_lossy()) catch Mistake(_) { return }
  expect parse(format(survey.plan)).plan == survey.plan
}
