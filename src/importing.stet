// Turns a drawing into a survey.
import ./faults
import ./geojson { Drawing }
import ./geometry { Area, square_meters }
import ./joining { Snap }
import ./packing
import ./plan { Corner, Parcel, Plan, ring_area }
import ./survey
import ./tolerance { Tolerance }

pub data Rules {
  snap: Snap,
  tolerance: Tolerance,  // For the parcels that have none of their own.
  is_in_meters: Bool,    // Whether the user has said so.
}

// `changes` has how much area each parcel gained by joining.
pub data Imported { text: Text, joined: Plan, changes: List<Area> }

pub data Refusal { reasons: List<Text> }

pub fn to_survey(drawing: Drawing, rules: Rules) -> Imported fails Refusal {
  // This comes first, since whether a name can be used depends on how many corners there are.
  joined = joining.join(drawing.plan, rules.snap)
  check_features(drawing, joined.corners.size, rules)
  changes = check_parcels(drawing, joined, rules)
  text = write(joined, changes, drawing)

  // The text is read back as `pack` will read it, and put through the same checks.
  surveyed = survey.parse(text) catch mistake { fail Refusal { reasons: [mistake.message] } }
  if packing.find_fault(surveyed) is some(fault) {
    fail Refusal { reasons: [faults.describe(fault, surveyed)] }
  }

  Imported { text, joined, changes }
}

fn check_features(drawing: Drawing, corner_count: Size, rules: Rules) {
  var reasons = faults.of_features(drawing, corner_count)
  if reasons.is_empty() and drawing.plan.parcels.is_empty() { reasons.push("it has no parcels") }
  if not rules.is_in_meters and faults.looks_like_degrees(drawing.plan.corners) {
    reasons.push("it seems to be in degrees, so project it to meters, or add --meters if it isn't")
  }

  if not reasons.is_empty() { fail Refusal { reasons } }
}

// Returns how much area each parcel gained.
fn check_parcels(drawing: Drawing, joined: Plan, rules: Rules) -> List<Area> {
  var changes = List<Area>(), reasons = List<Text>()
  for i, parcel in joined.parcels {
    before = land_area(drawing.plan.corners, drawing.plan.parcels[i])
    after = land_area(joined.corners, parcel)
    tolerance = drawing.origins[i].allowance?.tolerance else rules.tolerance
    reason = parcel.rings.filter_map(ring => faults.of_ring(joined.corners, ring)).first()
      else area_fault(before, after, tolerance)
    if reason is some(text) { reasons.push("parcel {parcel.name}: {text}") }
    changes.push(after - before)
  }

  if not reasons.is_empty() { fail Refusal { reasons } }
  changes
}

fn area_fault(before: Area, after: Area, tolerance: Tolerance) -> Text? {
  if before < 0 or after <= 0 { return "its holes leave it no area" }
  allowed_error = tolerance.allowed_error(before)
  if (after - before).abs() <= allowed_error { return none }
  "joining would change its area by {square_meters(after - before)} m2, "
    + "and only {square_meters(allowed_error)} m2 is allowed"
}

// Returns the area inside the outline, less that of the holes, whichever way they run.
fn land_area(corners: [Corner], parcel: Parcel) -> Area {
  var area: Area = 0
  for i, ring in parcel.rings {
    inside = ring_area(corners, ring).abs()
    area += if i == 0 { inside } else { -inside }
  }

  area
}

fn write(joined: Plan, changes: [Area], drawing: Drawing) -> Text {
  var text = survey.format_corners(joined.corners)
  for i, parcel in joined.parcels {
    if changes[i] != 0 {
      text.add("# joining changed the area by {square_meters(changes[i])} m2\n")
    }

    text.add(survey.format_parcel(parcel))
    if drawing.origins[i].allowance is some(own) { text.add("allow {own.written}\n") }
  }

  text
}

pub fn Imported.summary(self) -> Text {
  parcels = @joined.parcels.size.with_noun("parcel", "parcels")
  corners = @joined.corners.size.with_noun("corner", "corners")
  changed = @changes.count(change => change != 0).with_noun("area", "areas")
  "imported {parcels} with {corners}, and joining changed {changed}"
}
