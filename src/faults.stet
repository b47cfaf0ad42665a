// Finds and words what's wrong with a drawing. Its author has never seen the corners' numbers, so
// these messages give positions.
import ./geojson { Drawing, Feature, Flaw }
import ./geometry { Meters, Point, turn }
import ./layout
import ./parcel_name
import ./plan { Corner, Parcel, Plan, Ring, Side, ring_area }

// Returns a line for each flaw of each feature, in the file's order.
pub fn of_features(drawing: Drawing, corner_count: Size) -> List<Text> {
  var flaws = copy drawing.flaws, first_with = Map<Text, Size>()
  for i, parcel in drawing.plan.parcels {
    feature = drawing.origins[i].feature
    if name_fault(parcel.name, corner_count) is some(reason) {
      flaws.push(Flaw { feature, reason })
    }

    first = first_with.get_or_insert(parcel.name, feature.number)
    if first != feature.number {
      flaws.push(Flaw { feature, reason: "feature {first} already has the name {parcel.name}" })
    }
  }

  flaws.sort_by_int(flaw => flaw.feature.number)
  flaws.dedup()
  flaws.map(flaw => "{describe_feature(flaw.feature)}: {flaw.reason}")
}

fn describe_feature(feature: Feature) -> Text {
  name = feature.name else return "feature {feature.number}"
  "feature {feature.number} ({name})"
}

fn name_fault(name: Str, corner_count: Size) -> Text? {
  match try parcel_name.find_fault(name, word => is_corner_number(word, corner_count)) {
    :unprintable | :comment_after_corners(false) => "a name can't have control characters"
    :comment_after_corners(true) =>
      "in a survey, this name would be taken for a parcel with a comment after it"
    :corners_after_colon =>
      "in a survey, the two numbers after this name's colon would be taken for corners"
  }
}

fn is_corner_number(word: Str, corner_count: Size) -> Bool {
  word.to_int() is some(number) and 1 <= number <= corner_count and word == "{number}"
}

// Says why a drawing can't be taken to be in true meters, if it can't.
pub fn of_units(drawing: Drawing) -> Text? {
  claim (result is none) == could_be_in_utm(drawing)

  if looks_like_degrees(drawing.plan.corners) {
    return "it seems to be in degrees, so project it to meters, or add --meters if it isn't"
  }

  advice = "so project it to UTM, or add --meters if it's on another grid in true meters. "
    + "Web Mercator and feet give wrong areas"
  for projection in drawing.projections {
    :named(name) = projection else return "its crs doesn't name exactly one projection, {advice}"
    if not is_utm_zone(name) { return "its crs \"{name}\" isn't a UTM zone, {advice}" }
  }

  none
}

pub spec fn could_be_in_utm(drawing: Drawing) -> Bool {
  not looks_like_degrees(drawing.plan.corners)
    and every projection in drawing.projections { projection is :named(name) and is_utm_zone(name) }
}

fn is_utm_zone(name: Str) -> Bool {
  code =
    name.strip_prefix("EPSG:") else name.strip_prefix("urn:ogc:def:crs:EPSG::") else return false
  code.size == 5 and code.parse_digits(10) is some(32601..=32660 | 32701..=32760)
}

fn looks_like_degrees(corners: [Corner]) -> Bool {
  not corners.is_empty()
    and corners.all(corner => corner.at.x.abs() <= 180_000 and corner.at.y.abs() <= 90_000)
}

// Says why a joined ring can't be in a survey, if it can't.
pub fn of_ring(corners: [Corner], ring: Ring) -> Text? {
  start = position(corners[ring[0]].at)
  if ring.size < 3 {
    return "a ring collapses to fewer than three corners near {start}"
  }

  var passed = Set<Size>()
  for corner in ring {
    if not passed.add(corner) {
      return "a ring collapses or touches itself at {position(corners[corner].at)}"
    }
  }

  if ring_area(corners, ring) != 0 { return none }

  // The two halves of a bow tie may cancel out.
  alone = Plan {
    corners: ring.map(corner => corners[corner]),
    parcels: [Parcel { name: "", rings: [List.filled_by(ring.size, i => i)] }],
  }

  if layout.find_fault(alone) is some(:crossing(first, second)) {
    return "a ring crosses itself near {position(crossing(alone.corners, first, second))}"
  }

  "a ring collapses to no area near {start}"
}

// Words a fault that `pack` would find in the survey that has this plan.
pub fn describe(fault: layout.Fault, plan: Plan) -> Text {
  corners = plan.corners
  match fault {
    :same_position(mark, _) => "two corners are both at {position(place_of(mark, plan))}"
    :on_side(mark, side) => "{describe_mark(mark, plan)} at {position(place_of(mark, plan))} "
      + "lies on a side of parcel {plan.parcels[side.parcel].name}, and can't be joined to it"
    :crossing(first, second) => describe_pair(plan, first.parcel, "crosses", second.parcel)
      + " near {position(crossing(corners, first, second))}"
    :overlap(first, second, near) =>
      "{describe_pair(plan, first, "overlaps", second)} near {position(corners[near].at)}"
    :stray_hole(parcel, near) => "near {position(corners[near].at)}, "
      + "a hole in parcel {plan.parcels[parcel].name} isn't surrounded by that parcel"
  }
}

fn place_of(mark: layout.Mark, plan: Plan) -> Point {
  match mark {
    :corner(corner) => plan.corners[corner].at
    :monument(monument) => monument.at
  }
}

fn describe_mark(mark: layout.Mark, plan: Plan) -> Text {
  :corner(corner) = mark else return "the monument"
  owner = plan.parcels.first_where(parcel => parcel.rings.any(ring => ring.has(corner)))
    else panic("a survey's plan only has the corners that parcels list")

  "the corner of parcel {owner.name}"
}

fn describe_pair(plan: Plan, first: Size, verb: Str, second: Size) -> Text {
  other = if second == first { "itself" } else { "parcel {plan.parcels[second].name}" }
  "parcel {plan.parcels[first].name} {verb} {other}"
}

// Returns where two sides cross, to within a millimeter each way.
fn crossing(corners: [Corner], first: Side, second: Side) -> Point {
  (a, b) = (corners[first.from].at, corners[first.to].at)
  (c, d) = (corners[second.from].at, corners[second.to].at)
  (part, whole) = (turn(c, d, a), turn(c, d, a) - turn(c, d, b))
  Point { x: a.x + Int(part * (b.x - a.x) / whole), y: a.y + Int(part * (b.y - a.y) / whole) }
}

fn position(at: Point) -> Text { "({Meters.units(at.x)}, {Meters.units(at.y)})" }
