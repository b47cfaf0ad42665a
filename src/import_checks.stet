// Finds the reasons for `import` to refuse a drawing. import_messages.stet words them.
import ./geojson { Drawing, Feature }
import ./geometry { Area, Point, turn }
import ./layout
import ./parcel_name
import ./plan { Corner, Parcel, Plan, Ring, Side, ring_area, shoelace }
import ./survey { Mistake }
import ./tolerance { Tolerance }

pub data Refusal { reasons: List<Reason> }

// These are in the order that they're reported.
pub type Reason =
  | feature(Feature, FeatureFault)
  | no_parcels
  | units(UnitsFault)
  | parcel(name: Text, ParcelFault)
  | misread(Mistake)             // `pack` couldn't read the survey.
  | unsound(layout.Fault, Plan)  // `pack` would refuse the survey that has this plan.

pub type FeatureFault =
  | unreadable(reason: Text)
  | bad_name(parcel_name.Fault)
  | name_taken(name: Text, first_feature: Size)

pub type UnitsFault = degrees | unclear_crs | not_utm(crs: Text)

// What's wrong with a parcel once it's joined.
pub type ParcelFault =
  | ring_too_short(near: Point)
  | ring_touches_itself(at: Point)
  | ring_crosses_itself(near: Point)
  | ring_has_no_area(near: Point)
  | holes_leave_no_area
  | area_changed(change: Area, allowed_error: Area)

// Returns each fault of each feature, in the file's order. Whether a name can be used depends on
// how many corners the survey has.
pub fn feature_faults(drawing: Drawing, corner_count: Size) -> List<Reason> {
  claim if result.is_empty() { drawing.flaws.is_empty() }

  var faults = drawing.flaws.map(flaw => (flaw.feature, FeatureFault.unreadable(flaw.reason)))
  var first_with = Map<Text, Size>()
  for i, parcel in drawing.plan.parcels {
    feature = drawing.origins[i].feature
    name_fault = parcel_name.find_fault(parcel.name, word => is_corner_number(word, corner_count))
    if name_fault is some(fault) { faults.push((feature, :bad_name(fault))) }

    first = first_with.get_or_insert(parcel.name, feature.number)
    if first != feature.number { faults.push((feature, :name_taken(parcel.name, first))) }
  }

  if faults.is_empty() and drawing.plan.parcels.is_empty() { return [:no_parcels] }
  faults.sort_by_int(((feature, _)) => feature.number)
  faults.dedup()
  faults.map(((feature, fault)) => Reason.feature(feature, fault))
}

fn is_corner_number(word: Str, corner_count: Size) -> Bool {
  word.to_int() is some(number) and 1 <= number <= corner_count and word == "{number}"
}

// Returns why a drawing can't be taken to be in true meters, if it can't.
pub fn units_fault(drawing: Drawing) -> UnitsFault? {
  claim (result is none) == could_be_in_utm(drawing)

  if looks_like_degrees(drawing.plan.corners) { return :degrees }
  for projection in drawing.projections {
    :named(name) = projection else return :unclear_crs
    if not is_utm_zone(name) { return :not_utm(name) }
  }

  none
}

pub spec fn could_be_in_utm(drawing: Drawing) -> Bool {
  not looks_like_degrees(drawing.plan.corners)
    and every projection in drawing.projections { projection is :named(name) and is_utm_zone(name) }
}

fn is_utm_zone(name: Str) -> Bool {
  code =
    name.strip_prefix("EPSG:") else name.strip_prefix("urn:ogc:def:crs:EPSG::") else return false
  code.size == 5 and code.parse_digits(10) is some(32601..=32660 | 32701..=32760)
}

fn looks_like_degrees(corners: [Corner]) -> Bool {
  not corners.is_empty()
    and corners.all(corner => corner.at.x.abs() <= 180_000 and corner.at.y.abs() <= 90_000)
}

// Returns how much area each parcel gained. `tolerance` is for those that have none of their own.
pub fn check_parcels(drawing: Drawing, joined: Plan, tolerance: Tolerance) -> List<Area> {
  claim if succeeds { keeps_areas(drawing, joined, tolerance, result) }

  var changes = List<Area>(), reasons = List<Reason>()
  for i, parcel in joined.parcels {
    invariant if reasons.is_empty() {
      every j, change in changes { keeps_area(drawing, joined, tolerance, change, j) }
    }

    before = land_area(drawing.plan.corners, drawing.plan.parcels[i])
    after = land_area(joined.corners, parcel)
    fault = parcel.rings.filter_map(ring => ring_fault(joined.corners, ring)).first()
      else area_fault(before, after, drawing.origins[i].allowance?.tolerance else tolerance)
    if fault is some(found) { reasons.push(:parcel(parcel.name, found)) }
    changes.push(after - before)
  }

  if not reasons.is_empty() { fail Refusal { reasons } }
  changes
}

fn ring_fault(corners: [Corner], ring: Ring) -> ParcelFault? {
  start = corners[ring[0]].at
  if ring.size < 3 { return :ring_too_short(start) }

  var passed = Set<Size>()
  for corner in ring {
    if not passed.add(corner) { return :ring_touches_itself(corners[corner].at) }
  }

  if ring_area(corners, ring) != 0 { return none }

  // The two halves of a bow tie may cancel out.
  alone = Plan {
    corners: ring.map(corner => corners[corner]),
    parcels: [Parcel { name: "", rings: [List.filled_by(ring.size, i => i)] }],
  }

  if layout.find_fault(alone) is some(:crossing(first, second)) {
    return :ring_crosses_itself(crossing(alone.corners, first, second))
  }

  :ring_has_no_area(start)
}

// Returns where two sides cross, to within a millimeter each way.
pub fn crossing(corners: [Corner], first: Side, second: Side) -> Point {
  (a, b) = (corners[first.from].at, corners[first.to].at)
  (c, d) = (corners[second.from].at, corners[second.to].at)
  (part, whole) = (turn(c, d, a), turn(c, d, a) - turn(c, d, b))
  Point { x: a.x + Int(part * (b.x - a.x) / whole), y: a.y + Int(part * (b.y - a.y) / whole) }
}

fn area_fault(before: Area, after: Area, tolerance: Tolerance) -> ParcelFault? {
  claim (result is none)
    == (before >= 0 and after > 0 and tolerance.permits(after - before, before))

  if before < 0 or after <= 0 { return :holes_leave_no_area }
  allowed_error = tolerance.allowed_error(before)
  if (after - before).abs() <= allowed_error { return none }
  :area_changed(after - before, allowed_error)
}

// Returns the area inside the outline, less that of the holes, whichever way they run.
fn land_area(corners: [Corner], parcel: Parcel) -> Area {
  claim result == land_within(corners, parcel.rings)

  var area: Area = 0
  for i, ring in parcel.rings {
    inside = ring_area(corners, ring).abs()
    area += if i == 0 { inside } else { -inside }
  }

  area
}

// Each parcel's true change of area is listed, and is within its allowed error.
pub spec fn keeps_areas(
  drawing: Drawing,
  joined: Plan,
  tolerance: Tolerance,
  changes: [Area],
) -> Bool {
  changes.size == joined.parcels.size
    and every i, change in changes { keeps_area(drawing, joined, tolerance, change, i) }
}

spec fn keeps_area(
  drawing: Drawing,
  joined: Plan,
  tolerance: Tolerance,
  change: Int,
  i: Int,
) -> Bool {
  drawn = drawing.plan.parcels.get(i) else return false
  parcel = joined.parcels.get(i) else return false
  origin = drawing.origins.get(i) else return false
  before = land_within(drawing.plan.corners, drawn.rings)
  change == land_within(joined.corners, parcel.rings) - before
    and (origin.allowance?.tolerance else tolerance).permits(change, before)
}

// The area of the first ring less that of the others, by the surveyor's formula.
spec fn land_within(corners: [Corner], rings: [Ring]) -> Int {
  last = rings.last() else return 0
  signed = shoelace(corners, last, last.size)
  inside = max(signed, -signed)
  if rings.size == 1 { inside } else { land_within(corners, rings[..rings.size - 1]) - inside }
}
