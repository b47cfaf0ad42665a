import ./feature_helpers { collection, shape }

const triangle = "[[0,0],[4,0],[0,3],[0,0]]"

test "a coordinate is rounded from its digits, with halves away from zero" {
  (written, expected) = each(
    ("0.0005", 1),
    ("-0.0005", -1),
    ("0.00049999999999999999999999", 0),
    ("-0.0004", 0),
    ("1.0005", 1001),
    ("4100000.0025", 4_100_000_003),
    ("9.9995", 10_000),
    ("3e1", 30_000),
    ("4.1E+6", 4_100_000_000),
    ("5e-4", 1),
    ("5e-5", 0),
    ("0.000000000000000000000000000015e29", 1500),
    ("15000000000000000000000000000000e-0000000000000000000031", 1500),
    ("0e99999999999999999999", 0),
    ("9e-99999999999999999999", 0),
    ("-1000000000.0004", -max_coordinate),
  )
  expect millimeters(written) == expected
}

test "a coordinate beyond a million kilometers has no value" {
  written = each("1000000000.0005", "-1e10", "0.001e99999999999999999999", "1e9223372036854775807")
  expect millimeters(written) is none
}

test "a coordinate is rounded as a division would round it" (digits: u32, places: u8) {
  (sign, exponent, point) = (each(1, -1), each(-7..=7), Int(places) % 9 + 1)
  (whole, fraction) = (Int(digits) / 10.pow(point), Int(digits) % 10.pow(point))
  written = "{if sign < 0 { "-" } else { "" }}{whole}.{fraction.zero_pad(point)}e{exponent}"
  (numerator, denominator) = (i128(digits) * 10.pow(exponent + 10), 10.pow(point + 7))
  expected = Int((2 * numerator + denominator) / (2 * denominator))
  expect millimeters(written) == Coordinate.of(sign * expected)
}

test "parts, holes, monuments and allowances are read, and the rest is ignored" {
  deep = "[".repeat(200) + "]".repeat(200)
  text = collection([
    shape(
      `"lot":1.50,"allow":" 0.50m2","x":1,"x":` + deep,
      "MultiPolygon",
      "[[{triangle},[[1,1,9],[2,1,null],[1,2]]],[{triangle}]]",
    ),
    shape(`"lot":1.50,"allow":7`, "Point", "[5,6,7]"),
    shape(`"lot":"\u00a0 Well\n","allow":null`, "MultiPolygon", "[[{triangle}]]"),
  ])
  drawing = read("\u{feff}{text}", "lot")
  expect drawing.flaws == []
  expect drawing.plan.parcels == [
    Parcel { name: "1.50 (1)", rings: [[0, 1, 2], [3, 4, 5]] },
    Parcel { name: "1.50 (2)", rings: [[6, 7, 8]] },
    Parcel { name: "Well", rings: [[10, 11, 12]] },
  ]
  expect drawing.plan.corners.filter(corner => corner.is_fixed)
    == [Corner { at: Point { x: 5000, y: 6000 }, is_fixed: true }]
  expect drawing.origins.map(origin => origin.feature.number) == [1, 1, 3]

  own = Allowance { written: "0.250000m2", tolerance: :square_meters(0.25) }
  expect drawing.origins.map(origin => origin.allowance) == [own, own, none]
}

// Each bit says whether one letter is a capital.
fn allow_spelled(bits: Int) -> Text {
  List.filled_by(5, i => ["allow", "ALLOW"][(bits >> i) & 1][i..i + 1]).join("")
}

test "allow is read in every mix of capitals, and only once" {
  (first, second) = (allow_spelled(each(0..32)), allow_spelled(each(0..32)))
  given = "\"name\":\"A\",\"allowed\":1,\"{first}\":\"2m2\""
  twice = "{given},\"{second}\":null"
  text = collection([
    shape(given, "Polygon", "[{triangle}]"),
    shape(twice, "Polygon", "[{triangle}]"),
    shape("\"{second}\":null,{given}", "Polygon", "[{triangle}]"),
    shape(twice, "Point", "[5,6]"),
  ])
  drawing = read(text, "name")
  expect drawing.origins[0].allowance == Allowance { written: "2m2", tolerance: :square_meters(2) }
  expect drawing.flaws.map(flaw => "{flaw.feature.number}: {flaw.reason}")
    == ["2: it gives allow twice", "3: it gives allow twice"]
}

test "each flaw is noted with its feature" {
  (named, rings) = (`"name":"A"`, "[{triangle}]")
  no_name = "it needs text or a number as its property name"
  cases: List<(Text, Text)> = [
    ("7", "it has no geometry"),
    (`{"properties":null,"geometry":null}`, "it has no geometry"),
    (
      shape(named, "MultiPoint", "[]"),
      "it's a MultiPoint, and not a Polygon, MultiPolygon or Point",
    ),
    (shape("", "Polygon", rings), no_name),
    (shape(`"name":" "`, "Polygon", rings), no_name),
    (shape(`"name":true`, "Polygon", rings), no_name),
    (shape(`"name":"A","name":"B"`, "Polygon", rings), "it gives name twice"),
    (shape(`"name":"A","allow":1`, "Polygon", rings), "its allow {Tolerance.misfit}"),
    (shape(`"name":"A","allow":"1%\nhole"`, "Polygon", rings), "its allow {Tolerance.misfit}"),
    (shape(named, "MultiPolygon", "[]"), "a list of parts is missing or empty"),
    (shape(named, "Polygon", "null"), "a list of rings is missing or empty"),
    (shape(named, "Polygon", "[[]]"), "a list of positions is missing or empty"),
    (shape(named, "Polygon", triangle), "a position needs two numbers"),
    (shape("", "Point", `[1,"2"]`), "a position needs two numbers"),
    (shape("", "Point", "[1,2e9]"), "2e9 is beyond a million kilometers"),
  ]
  flaws = read(collection(cases.map(case => case.0)), "name").flaws
  expect flaws.map(flaw => flaw.reason) == cases.map(case => case.1)
  expect flaws.map(flaw => flaw.feature.number) == List.filled_by(cases.size, i => i + 1)
}

test "a file that isn't a collection of features is refused whole" {
  cases: List<(Text, Text)> = [
    (shape("", "Point", "[1,2]"), "it isn't a GeoJSON FeatureCollection"),
    ("[]", "it isn't a GeoJSON FeatureCollection"),
    (collection([]), "a list of features is missing or empty"),
    ("\{\n\"type\":", "line 2: must be JSON, but ends too soon"),
  ]
  for (text, reason) in cases {
    expect read(text, "name") fails Unreadable(problem) and problem.reason == reason
  }

  expect read([255], "name") fails Unreadable { reason: "it isn't UTF-8 text" }
}
