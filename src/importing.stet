// Turns a drawing into a survey.
import ./geojson { Allowance, Drawing }
import ./geometry { Area, in_square_meters, square_meters }
import ./import_checks {
  Refusal, check_parcels, could_be_in_utm, feature_faults, keeps_areas, units_fault,
}
import ./joining { Snap, keeps_positions }
import ./plan { Plan }
import ./survey
import ./survey_check { reason_to_refuse }
import ./tolerance { Tolerance }

pub data Rules {
  snap: Snap,
  tolerance: Tolerance,  // For the parcels that have none of their own.
  trusts_units: Bool,    // The user has vouched for them, so they aren't judged.
}

// `changes` has how much area each parcel gained by joining.
pub data Imported { text: Text, joined: Plan, changes: List<Area> }

pub fn to_survey(drawing: Drawing, rules: Rules) -> Imported fails Refusal {
  claim if succeeds {
    survey.parse(result.text) returns read and reason_to_refuse(read) is none
  }

  claim if succeeds { drawing.flaws.is_empty() }
  claim if succeeds { rules.trusts_units or could_be_in_utm(drawing) }
  claim if succeeds { keeps_positions(drawing.plan, result.joined, rules.snap) }
  claim if succeeds {
    keeps_areas(drawing, result.joined, rules.tolerance, result.changes)
  }

  claim if succeeds { result.text == write(result.joined, result.changes, drawing) }

  // Joining is slow if the snap spans much of the drawing, as it does in degrees.
  claim before joining.join(_, _) { rules.trusts_units or could_be_in_utm(drawing) }

  joined = join_checked(drawing, rules)
  changes = check_parcels(drawing, joined, rules.tolerance)
  text = write(joined, changes, drawing)

  // The text is read back as `pack` will read it, and put through the same checks.
  surveyed = survey.parse(text) catch mistake { fail Refusal { reasons: [:misread(mistake)] } }
  if reason_to_refuse(surveyed) is some(fault) {
    fail Refusal { reasons: [:unsound(fault, surveyed.plan)] }
  }

  Imported { text, joined, changes }
}

// Joins the drawing, or fails with all that's wrong with its features and its units.
fn join_checked(drawing: Drawing, rules: Rules) -> Plan fails Refusal {
  wrong_units = if rules.trusts_units { none } else { units_fault(drawing) }
  joined: Plan? = if wrong_units is none { joining.join(drawing.plan, rules.snap) } else { none }

  // Without joining, each distinct position counts as a corner.
  corner_count =
    joined?.corners.size else Set.of(drawing.plan.corners.map(corner => corner.at)).size
  var reasons = feature_faults(drawing, corner_count)
  if wrong_units is some(fault) { reasons.push(:units(fault)) }
  if not reasons.is_empty() { fail Refusal { reasons } }
  joined else panic("only wrong units keep a drawing from being joined")
}

fn write(joined: Plan, changes: [Area], drawing: Drawing) -> Text {
  claim result
    == survey.format_corners(joined.corners).bytes
      + entries(joined, changes, drawing, joined.parcels.size)

  var text = survey.format_corners(joined.corners)
  for i, parcel in joined.parcels {
    if changes[i] != 0 {
      text.add("# joining changed the area by {square_meters(changes[i])} m2\n")
    }

    text.add(survey.format_parcel(parcel))
    if drawing.origins[i].allowance is some(own) { text.add("allow {own.written}\n") }
  }

  text
}

// The lines for the first `count` parcels. No change goes unsaid.
spec fn entries(joined: Plan, changes: [Area], drawing: Drawing, count: Int) -> [u8] {
  if count <= 0 or count > min(joined.parcels.size, min(changes.size, drawing.origins.size)) {
    return []
  }

  entries(joined, changes, drawing, count - 1)
    + notice(changes[count - 1])
    + survey.format_parcel(joined.parcels[count - 1]).bytes
    + allow_line(drawing.origins[count - 1].allowance)
}

spec fn notice(change: Int) -> [u8] {
  if change == 0 { return [] }
  "# joining changed the area by ".bytes + in_square_meters(change) + " m2\n".bytes
}

spec fn allow_line(allowance: Allowance?) -> [u8] {
  own = allowance else return []
  "allow ".bytes + own.written.bytes + "\n".bytes
}
