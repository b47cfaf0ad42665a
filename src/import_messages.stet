// Words the reasons for `import` to refuse a drawing. Its author has never seen the corners'
// numbers, so these messages give positions.
import ./geojson { Feature }
import ./geometry { Meters, Point, square_meters }
import ./import_checks { FeatureFault, ParcelFault, Reason, UnitsFault, crossing }
import ./layout
import ./plan { Plan }

pub fn describe(reason: Reason) -> Text {
  match reason {
    :feature(feature, fault) => "{describe_feature(feature)}: {describe_feature_fault(fault)}"
    :no_parcels => "it has no parcels"
    :units(fault) => describe_units_fault(fault)
    :parcel(name, fault) => "parcel {name}: {describe_parcel_fault(fault)}"
    :misread(mistake) => mistake.message
    :unsound(fault, plan) => describe_layout_fault(fault, plan)
  }
}

fn describe_feature(feature: Feature) -> Text {
  name = feature.name else return "feature {feature.number}"
  "feature {feature.number} ({name})"
}

fn describe_feature_fault(fault: FeatureFault) -> Text {
  match fault {
    :unreadable(reason) => reason
    :bad_name(:unprintable | :comment_after_corners(false)) =>
      "a name can't have control characters"
    :bad_name(:comment_after_corners(true)) =>
      "in a survey, this name would be taken for a parcel with a comment after it"
    :bad_name(:corners_after_colon) =>
      "in a survey, the two numbers after this name's colon would be taken for corners"
    :name_taken(name, first) => "feature {first} already has the name {name}"
  }
}

fn describe_units_fault(fault: UnitsFault) -> Text {
  advice = "so project it to UTM, or add --meters if it's on another grid in true meters. "
    + "Web Mercator and feet give wrong areas"
  match fault {
    :degrees => "it seems to be in degrees, so project it to meters, or add --meters if it isn't"
    :unclear_crs => "its crs doesn't name exactly one projection, {advice}"
    :not_utm(name) => "its crs \"{name}\" isn't a UTM zone, {advice}"
  }
}

fn describe_parcel_fault(fault: ParcelFault) -> Text {
  match fault {
    :ring_too_short(near) => "a ring collapses to fewer than three corners near {position(near)}"
    :ring_touches_itself(at) => "a ring collapses or touches itself at {position(at)}"
    :ring_crosses_itself(near) => "a ring crosses itself near {position(near)}"
    :ring_has_no_area(near) => "a ring collapses to no area near {position(near)}"
    :holes_leave_no_area => "its holes leave it no area"
    :area_changed(change, allowed_error) =>
      "joining would change its area by {square_meters(change)} m2, "
        + "and only {square_meters(allowed_error)} m2 is allowed"
  }
}

fn describe_layout_fault(fault: layout.Fault, plan: Plan) -> Text {
  corners = plan.corners
  match fault {
    :same_position(mark, _) => "two corners are both at {position(place_of(mark, plan))}"
    :on_side(mark, side) => "{describe_mark(mark, plan)} at {position(place_of(mark, plan))} "
      + "lies on a side of parcel {plan.parcels[side.parcel].name}, and can't be joined to it"
    :crossing(first, second) => describe_pair(plan, first.parcel, "crosses", second.parcel)
      + " near {position(crossing(corners, first, second))}"
    :overlap(first, second, near) =>
      "{describe_pair(plan, first, "overlaps", second)} near {position(corners[near].at)}"
    :stray_hole(parcel, near) => "near {position(corners[near].at)}, "
      + "a hole in parcel {plan.parcels[parcel].name} isn't surrounded by that parcel"
  }
}

fn place_of(mark: layout.Mark, plan: Plan) -> Point {
  match mark {
    :corner(corner) => plan.corners[corner].at
    :monument(monument) => monument.at
  }
}

fn describe_mark(mark: layout.Mark, plan: Plan) -> Text {
  :corner(corner) = mark else return "the monument"
  owner = plan.parcels.first_where(parcel => parcel.rings.any(ring => ring.has(corner)))
    else panic("a survey's plan only has the corners that parcels list")

  "the corner of parcel {owner.name}"
}

fn describe_pair(plan: Plan, first: Size, verb: Str, second: Size) -> Text {
  other = if second == first { "itself" } else { "parcel {plan.parcels[second].name}" }
  "parcel {plan.parcels[first].name} {verb} {other}"
}

fn position(at: Point) -> Text { "({Meters.units(at.x)}, {Meters.units(at.y)})" }
