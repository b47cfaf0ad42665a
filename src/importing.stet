// Turns a drawing into a survey.
import ./faults
import ./geojson { Allowance, Drawing }
import ./geometry { Area, in_square_meters, square_meters }
import ./joining { Snap, keeps_positions }
import ./plan { Corner, Parcel, Plan, Ring, ring_area, shoelace }
import ./survey
import ./survey_check { reason_to_refuse }
import ./tolerance { Tolerance }

pub data Rules {
  snap: Snap,
  tolerance: Tolerance,  // For the parcels that have none of their own.
  trusts_units: Bool,    // The user has vouched for them, so they aren't judged.
}

// `changes` has how much area each parcel gained by joining.
pub data Imported { text: Text, joined: Plan, changes: List<Area> }

pub data Refusal { reasons: List<Text> }

pub fn to_survey(drawing: Drawing, rules: Rules) -> Imported fails Refusal {
  claim if succeeds {
    survey.parse(result.text) returns read and reason_to_refuse(read) is none
  }

  claim if succeeds { drawing.flaws.is_empty() }
  claim if succeeds { rules.trusts_units or faults.could_be_in_utm(drawing) }
  claim if succeeds { keeps_positions(drawing.plan, result.joined, rules.snap) }
  claim if succeeds {
    keeps_areas(drawing, result.joined, rules.tolerance, result.changes)
  }

  claim if succeeds { result.text == write(result.joined, result.changes, drawing) }

  // Joining is slow if the snap spans much of the drawing, as it does in degrees.
  claim before joining.join(_, _) { rules.trusts_units or faults.could_be_in_utm(drawing) }

  // Whether a name can be used depends on how many corners there are. Without joining, each
  // distinct position counts as one.
  if not rules.trusts_units and faults.of_units(drawing) is some(wrong_units) {
    positions = Set.of(drawing.plan.corners.map(corner => corner.at))
    fail Refusal { reasons: feature_faults(drawing, positions.size) + [wrong_units] }
  }

  joined = joining.join(drawing.plan, rules.snap)
  reasons = feature_faults(drawing, joined.corners.size)
  if not reasons.is_empty() { fail Refusal { reasons } }
  changes = check_parcels(drawing, joined, rules)
  text = write(joined, changes, drawing)

  // The text is read back as `pack` will read it, and put through the same checks.
  surveyed = survey.parse(text) catch mistake { fail Refusal { reasons: [mistake.message] } }
  if reason_to_refuse(surveyed) is some(fault) {
    fail Refusal { reasons: [faults.describe(fault, surveyed.plan)] }
  }

  Imported { text, joined, changes }
}

// Each parcel's true change of area is listed, and is within its allowed error.
spec fn keeps_areas(drawing: Drawing, joined: Plan, tolerance: Tolerance, changes: [Area]) -> Bool {
  changes.size == joined.parcels.size
    and every i, change in changes { keeps_area(drawing, joined, tolerance, change, i) }
}

spec fn keeps_area(
  drawing: Drawing,
  joined: Plan,
  tolerance: Tolerance,
  change: Int,
  i: Int,
) -> Bool {
  drawn = drawing.plan.parcels.get(i) else return false
  parcel = joined.parcels.get(i) else return false
  origin = drawing.origins.get(i) else return false
  before = land_within(drawing.plan.corners, drawn.rings)
  change == land_within(joined.corners, parcel.rings) - before
    and (origin.allowance?.tolerance else tolerance).permits(change, before)
}

// The area of the first ring less that of the others, by the surveyor's formula.
spec fn land_within(corners: [Corner], rings: [Ring]) -> Int {
  last = rings.last() else return 0
  signed = shoelace(corners, last, last.size)
  inside = max(signed, -signed)
  if rings.size == 1 { inside } else { land_within(corners, rings[..rings.size - 1]) - inside }
}

fn feature_faults(drawing: Drawing, corner_count: Size) -> List<Text> {
  claim if result.is_empty() { drawing.flaws.is_empty() }

  var reasons = faults.of_features(drawing, corner_count)
  if reasons.is_empty() and drawing.plan.parcels.is_empty() { reasons.push("it has no parcels") }
  reasons
}

// Returns how much area each parcel gained.
fn check_parcels(drawing: Drawing, joined: Plan, rules: Rules) -> List<Area> {
  claim if succeeds { keeps_areas(drawing, joined, rules.tolerance, result) }

  var changes = List<Area>(), reasons = List<Text>()
  for i, parcel in joined.parcels {
    invariant if reasons.is_empty() {
      every j, change in changes { keeps_area(drawing, joined, rules.tolerance, change, j) }
    }

    before = land_area(drawing.plan.corners, drawing.plan.parcels[i])
    after = land_area(joined.corners, parcel)
    tolerance = drawing.origins[i].allowance?.tolerance else rules.tolerance
    reason = parcel.rings.filter_map(ring => faults.of_ring(joined.corners, ring)).first()
      else area_fault(before, after, tolerance)
    if reason is some(text) { reasons.push("parcel {parcel.name}: {text}") }
    changes.push(after - before)
  }

  if not reasons.is_empty() { fail Refusal { reasons } }
  changes
}

fn area_fault(before: Area, after: Area, tolerance: Tolerance) -> Text? {
  claim (result is none)
    == (before >= 0 and after > 0 and tolerance.permits(after - before, before))

  if before < 0 or after <= 0 { return "its holes leave it no area" }
  allowed_error = tolerance.allowed_error(before)
  if (after - before).abs() <= allowed_error { return none }
  "joining would change its area by {square_meters(after - before)} m2, "
    + "and only {square_meters(allowed_error)} m2 is allowed"
}

// Returns the area inside the outline, less that of the holes, whichever way they run.
fn land_area(corners: [Corner], parcel: Parcel) -> Area {
  claim result == land_within(corners, parcel.rings)

  var area: Area = 0
  for i, ring in parcel.rings {
    inside = ring_area(corners, ring).abs()
    area += if i == 0 { inside } else { -inside }
  }

  area
}

fn write(joined: Plan, changes: [Area], drawing: Drawing) -> Text {
  claim result
    == survey.format_corners(joined.corners).bytes
      + entries(joined, changes, drawing, joined.parcels.size)

  var text = survey.format_corners(joined.corners)
  for i, parcel in joined.parcels {
    if changes[i] != 0 {
      text.add("# joining changed the area by {square_meters(changes[i])} m2\n")
    }

    text.add(survey.format_parcel(parcel))
    if drawing.origins[i].allowance is some(own) { text.add("allow {own.written}\n") }
  }

  text
}

// The lines for the first `count` parcels. No change goes unsaid.
spec fn entries(joined: Plan, changes: [Area], drawing: Drawing, count: Int) -> [u8] {
  if count <= 0 or count > min(joined.parcels.size, min(changes.size, drawing.origins.size)) {
    return []
  }

  entries(joined, changes, drawing, count - 1)
    + notice(changes[count - 1])
    + survey.format_parcel(joined.parcels[count - 1]).bytes
    + allow_line(drawing.origins[count - 1].allowance)
}

spec fn notice(change: Int) -> [u8] {
  if change == 0 { return [] }
  "# joining changed the area by ".bytes + in_square_meters(change) + " m2\n".bytes
}

spec fn allow_line(allowance: Allowance?) -> [u8] {
  own = allowance else return []
  "allow ".bytes + own.written.bytes + "\n".bytes
}
