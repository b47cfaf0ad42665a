import random
import ./audit { Limits }
import ./feature_helpers { collection, monument, named_crs, polygon, shape, with_crs }
import ./geojson
import ./import_messages
import ./joining_model
import ./model
import ./packed
import ./packing
import ./plan { Parcel, Ring }
import ./tolerance { SixPlaces }
import ./village_helpers

type Outcome = accepted(Text) | refused(List<Text>)

// Returns the survey's text, or the messages for refusing it.
fn attempt(
  drawing: Drawing,
  snap: Snap = 10,
  tolerance: Tolerance = :percent(0.1),
  trusts_units: Bool = true,
) -> Outcome {
  imported = to_survey(drawing, Rules { snap, tolerance, trusts_units }) catch refusal {
    return :refused(refusal.reasons.map(reason => import_messages.describe(reason)))
  }

  :accepted(imported.text)
}

fn drawing_in(file: Str) -> Drawing { geojson.read(file, "name") }

fn drawing_of(plan: Plan) -> Drawing {
  origin = geojson.Origin { feature: geojson.Feature { number: 1, name: none }, allowance: none }
  Drawing { plan, origins: List.filled(plan.parcels.size, origin) }
}

const square = "[[0,0],[20,0],[20,20],[0,20]]"

test "every parcel that joining spoils is listed, before any overlap" {
  features = [
    polygon("Good", square),
    polygon("Twin", square),
    polygon("Speck", "[[30,0],[30.005,0],[30,0.005]]"),
    polygon("Pinhole", "[[40,0],[50,0],[40,10]],[[41,1],[42,1],[41,1.005]]"),
    polygon("Line", "[[60,0],[61,1],[62,2]]"),
    polygon("Waist", "[[70,0],[80,0],[75.004,5],[80,10],[70,10],[75,5]]"),
    polygon("Bow", "[[90,0],[100,10],[100,0],[90,10]]"),
    polygon("Hollow", "[[111,1],[112,1],[111,2]],[[110,0],[120,0],[110,10]]"),
    polygon("Strip", "[[-1,0],[-0.01,0],[-0.01,20],[-1,20]]"),
  ]
  expect attempt(drawing_in(collection(features))) == :refused([
    "parcel Speck: a ring collapses to fewer than three corners near (30.000, 0.000)",
    "parcel Pinhole: a ring collapses to fewer than three corners near (41.000, 1.000)",
    "parcel Line: a ring collapses to no area near (60.000, 0.000)",
    "parcel Waist: a ring collapses or touches itself at (75.004, 5.000)",
    "parcel Bow: a ring crosses itself near (95.000, 5.000)",
    "parcel Hollow: its holes leave it no area",
    "parcel Strip: joining would change its area by 0.2000000 m2, and only 0.0198000 m2 is allowed",
  ])
}

test "what pack would refuse is named by its parcels and a position" {
  cases: List<(Text, Text)> = [
    ("[[10,5],[40,8],[40,11]]", "parcel A crosses parcel B near (20.000, 6.000)"),
    ("[[30,0],[45,15],[45,0],[30,30]]", "parcel B crosses itself near (40.000, 10.000)"),
    ("[[5,5],[6,5],[5,6]]", "parcel A overlaps parcel B near (5.000, 5.000)"),
    (square, "parcel A overlaps parcel B near (0.000, 0.000)"),
    (
      "[[30,0],[40,0],[30,10]],[[50,0],[51,0],[50,1]]",
      "near (50.000, 0.000), a hole in parcel B isn't surrounded by that parcel",
    ),
    (
      "[[30,0],[50,0],[50,10],[40,0],[30,10]]",
      "the corner of parcel B at (40.000, 0.000) lies on a side of parcel B, and can't be joined to it",
    ),
  ]
  for (rings, reason) in cases {
    file = collection([polygon("A", square), polygon("B", rings)])
    expect attempt(drawing_in(file)) == :refused([reason])
  }
}

test "a crossing is found between sides as long as the world" {
  bow = polygon("A", "[[-1e9,-1e9],[1e9,1e9],[1e9,-1e9],[-1e9,1e9]]")
  expect attempt(drawing_in(collection([bow])))
    == :refused(["parcel A: a ring crosses itself near (0.000, 0.000)"])
}

const far_triangle = "[[1000,1000],[1040,1000],[1000,1030]]"

// Gives the crs to each kind of object that can have one, by itself and inside a UTM collection.
fn expect_trust(crs: Str, is_trusted: Bool) {
  (plot, point) = (polygon("A", far_triangle), monument("[900,900]"))
  in_geometry = `"geometry":{"crs":` + "{crs},"
  inner: List<Text> = [
    collection([with_crs(crs, plot), point]),
    collection([plot, with_crs(crs, point)]),
    collection([plot.replace(`"geometry":{`, in_geometry), point]),
    collection([plot, point.replace(`"geometry":{`, in_geometry)]),
  ]
  in_utm = inner.map(file => with_crs(named_crs("EPSG:32737"), file))
  for file in inner + in_utm + [with_crs(crs, collection([plot, point]))] {
    expect (attempt(drawing_in(file), trusts_units: false) is :accepted(_)) == is_trusted
    expect attempt(drawing_in(file), trusts_units: true) is :accepted(_)
  }
}

test "without --meters, only a UTM zone's name gets a survey, wherever it's given" (drawn: u16) {
  var zones = Set<Text>()
  for zone in 1..=60 {
    for start in [
      "EPSG:326", "EPSG:327", "urn:ogc:def:crs:EPSG::326", "urn:ogc:def:crs:EPSG::327",
    ] {
      zones.add(start + zone.zero_pad(2))
    }
  }

  for code in [Int(drawn), 32_590 + Int(drawn) % 180, 32_600, 32_660, 32_661, 32_701, 32_761] {
    for start in ["EPSG:", "urn:ogc:def:crs:EPSG::"] {
      expect_trust(named_crs("{start}{code}"), zones.has("{start}{code}"))
    }
  }
}

test "a name that's only like a zone's gets no survey" {
  start = each(
    "",
    "epsg:",
    "ESRI:",
    " EPSG:",
    "EPSG::",
    "EPSG:0",
    "EPSG:+",
    "EPSG:1",
    "EPSG:EPSG:",
    "urn:ogc:def:crs:EPSG:",
    "urn:ogc:def:crs:EPSG:6.6:",
    "urn:ogc:def:crs:EPSG::EPSG:",
  )
  expect_trust(named_crs("{start}32737"), false)
  expect_trust(named_crs("EPSG:32737{each("0", " ", ".0", "+5773")}"), false)
}

test "a crs that doesn't give just one name gets no survey, unless it's null" {
  (utm, mercator) = (named_crs("EPSG:32737"), named_crs("EPSG:3857"))
  unclear: List<Text> = [
    "false",
    "[]",
    "\{}",
    `"EPSG:32737"`,
    `{"name":"EPSG:32737"}`,
    `{"properties":{"name":null}}`,
    `{"properties":{"name":32737}}`,
    `{"properties":{"name":"EPSG:32737","name":"EPSG:3857"}}`,
    `{"properties":{"name":"EPSG:3857","name":"EPSG:32737"}}`,
    "{utm},\"crs\":{mercator}",
    "{mercator},\"crs\":null",
  ]
  for crs in unclear { expect_trust(crs, false) }
  expect_trust("null", true)

  // This is only a property that's called crs.
  plot = shape(`"name":"A","crs":` + mercator, "Polygon", "[{far_triangle}]")
  expect attempt(drawing_in(collection([plot])), trusts_units: false) is :accepted(_)
}

// Returns a parcel's area by the model, whichever way its rings run.
fn model_area(plan: Plan, parcel: Parcel) -> i128 {
  var total = i128(0)
  for i, ring in parcel.rings {
    alone = Plan { corners: plan.corners, parcels: [Parcel { name: "", rings: [ring] }] }
    total += model.area(alone, 0).abs() * if i == 0 { 1 } else { -1 }
  }

  total
}

// Checks the rules that must always hold, from the printed text alone. The tolerance is a tenth.
fn expect_no_harm(drawn: Plan, snap: Int, text: Str) {
  printed = survey.parse(text)
  _ = packing.pack(printed, Limits { tolerance: :percent(0.1), max_shift: 500 })
  monuments = printed.plan.corners_with(printed.unused_monuments).filter(corner => corner.is_fixed)
  expect Set.of(monuments) == Set.of(drawn.corners.filter(corner => corner.is_fixed))
  expect printed.plan.parcels.size == drawn.parcels.size

  lines = text.lines()
  for i, parcel in drawn.parcels {
    for j, ring in parcel.rings {
      corners = printed.plan.parcels[i].rings[j].map(corner => printed.plan.corners[corner].at)
      expect ring.all(position => corners.any(at => at.is_within(snap, drawn.corners[position].at)))
    }

    before = model_area(drawn, parcel)
    change = model.area(printed.plan, i) - before
    expect 10 * change.abs() <= before

    line =
      lines.find_where(each => each.starts_with("parcel {parcel.name}:")) else panic("it's there")
    expect lines[line - 1].strip_prefix("# joining changed the area by ")
      == if change == 0 { none } else { some("{square_meters(change)} m2") }
  }
}

fn model_accepts(drawn: Plan, snap: Int) -> Bool {
  read = survey.parse(survey.format(joining_model.join(drawn, snap))) catch _ { return false }
  model.is_sound(read.plan)
    and read.unused_monuments.all(unused => not model.is_on_boundary(read.plan, unused.at))
    and List.filled_by(drawn.parcels.size, i => i).all(i => {
      before = model_area(drawn, drawn.parcels[i])
      10 * (model.area(read.plan, i) - before).abs() <= before
    })
}

test "a drawing is accepted just if the model accepts it, and then comes to no harm" (seed: u32) {
  (spacing, jitter, snap) = [(3, 0, 0), (30, 3, 5), (5000, 12, 10), (9000, 900, 1000)][seed % 4]
  scribbles = List.filled_by(6, i => joining_model.scribble(spacing, jitter, 6 * Int(seed) + i))

  // Few scribbles are sound as a whole, so this keeps the parcels that can be added.
  var kept = Plan { corners: scribbles[0].corners.filter(corner => corner.is_fixed), parcels: [] }
  for scribble in scribbles {
    for parcel in scribble.parcels {
      var drawn = copy kept, rings = List<Ring>()
      for ring in parcel.rings {
        rings.push(List.filled_by(ring.size, i => drawn.corners.size + i))
        drawn.corners.append(ring.map(position => scribble.corners[position]))
      }

      drawn.parcels.push(Parcel { name: "{drawn.parcels.size}", rings })
      outcome = attempt(drawing_of(drawn), snap, :percent(10))
      expect (outcome is :accepted(_)) == model_accepts(drawn, snap)
      :accepted(text) = outcome else continue
      expect_no_harm(drawn, snap, text)
      kept = drawn
    }
  }
}

// Returns rows of 20 m plots that are laid like bricks on a slope. Each is drawn by itself, a few
// millimeters out, and there's a monument on a boundary between each two rows.
fn staggered(size: Int, seed: Int) -> Plan {
  var rng = random.new(seed), rings = List<List<(Int, Int)>>(), monuments = List<(Int, Int)>()
  for row in 0..size {
    for column in 0..size {
      rings.push([(0, 0), (1, 0), (1, 1), (0, 1)].map(((east, north)) => {
        x = 20_000 * (column + east) + 10_000 * (row % 2)
        (x + rng.below(5), 20_000 * (row + north) + x / 7 + rng.below(5))
      }))
    }

    if row > 0 { monuments.push((14_000, 20_000 * row + 2_002)) }
  }

  joining_model.drawing(rings, monuments)
}

test "staggered plots are joined with no gaps" (seed: u32) {
  drawn = staggered(4, seed)
  :accepted(text) = attempt(drawing_of(drawn), 10, :percent(10)) else panic("they can be joined")
  expect_no_harm(drawn, 10, text)

  // The sides that have no neighbor are those around the outside.
  plan = survey.parse(text).plan
  sides = Set.of(plan.sides().map(side => (side.from, side.to)))
  expect sides.count(((from, to)) => not sides.has((to, from))) == 4 * 4 + 2 * 3
  expect plan.corners.count(corner => corner.is_fixed) == 3
}

test "a map that's exported and imported with no snap is the same" (seed: u32) {
  plan = village_helpers.tangle([30, 20_000, 1_000_000_000_000][seed % 3], seed).plan
  outcome = attempt(drawing_in(geojson.format(plan)), snap: 0, tolerance: :percent(0))
  expect outcome is :accepted(text) and survey.parse(text).plan == plan
}

// Returns the features for a holding whose parts are alike, so that their errors add up. Each has a
// monument just off one corner, which joining moves that corner to.
fn holding(allowance: Tolerance, part_count: Int, edit rng: random.Rng) -> List<Text> {
  (width, height, gap) = (20_000 + rng.below(50_000), 20_000 + rng.below(50_000), rng.below(11))
  var parts = List<Text>(), monuments = List<Text>()
  for i in 0..part_count {
    (x, y) = (1_000_300 + 102_400 * i, 1_000_300)
    ring = [(x, y), (x + width, y), (x + width, y + height), (x, y + height)]
    parts.push("[[{ring.map(((east, north)) => "[{east}e-3,{north}e-3]").join(",")}]]")
    monuments.push(monument("[{x - gap}e-3,{y}e-3]"))
  }

  properties = "\"name\":\"A\",\"allow\":\"{allowance}\""
  [shape(properties, "MultiPolygon", "[{parts.join(",")}]")] + monuments
}

fn total_area(plan: Plan) -> i128 { plan.parcels.sum(parcel => model_area(plan, parcel)) }

test "neither joining nor rounding changes a whole holding by more than its allow" (seed: u32) {
  var rng = random.new(seed)
  allowance: Tolerance = if rng.below(4) == 0 {
    :percent(SixPlaces.units(rng.below(30_000)))
  } else {
    :square_meters(SixPlaces.units(rng.below(2_000_000)))
  }

  drawing = drawing_in(collection(holding(allowance, 1 + rng.below(7), edit rng)))
  surveyed = match attempt(drawing, tolerance: :percent(100), trusts_units: false) {
    :accepted(text) => survey.parse(text)
    :refused(reasons) => {
      expect reasons.all(reason => reason.contains("joining would change its area"))
      return
    }
  }

  map = packing.pack(surveyed, Limits { tolerance: :percent(100), max_shift: 500 })
  (drawn, joined) = (total_area(drawing.plan), total_area(surveyed.plan))
  rounded = total_area(packed.decode(map.bytes))
  expect (joined - drawn).abs() <= allowance.allowed_error(drawn)
  expect (rounded - joined).abs() <= allowance.allowed_error(joined)
}
