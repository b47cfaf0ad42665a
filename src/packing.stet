// Turns a survey into a packed map, with an account of each parcel's area.
import ./audit {
  Account, Limits, matches_corner_for_corner, matches_parcel_for_parcel, states_areas,
}
import ./layout
import ./packed
import ./plan { Plan, parcel_area }
import ./rounding
import ./soundness { has_all_its_corners, is_on_boundary, same_shapes_have_same_neighbors }
import ./survey { Survey }
import ./thinning { thin }

pub data PackedMap { bytes: List<u8>, accounts: List<Account>, corner_count: Size }

// Fails if the survey's own layout isn't sound, or a boundary touches a monument without listing
// it.
pub fn pack(survey: Survey, limits: Limits) -> PackedMap fails layout.Fault {
  claim fails
    == (layout.find_fault(survey.plan) is not none or find_touched_monument(survey) is not none)
  claim fails == (find_fault(survey) is not none)
  claim if succeeds {
    every monument in survey.unused_monuments { not is_on_boundary(survey.plan, monument.at) }
  }

  claim if succeeds {
    matches_corner_for_corner(survey, limits, packed.decode(result.bytes))
  }

  claim if succeeds {
    matches_parcel_for_parcel(survey, limits, packed.decode(result.bytes))
  }

  claim if succeeds { layout.find_fault(packed.decode(result.bytes)) is none }
  claim if succeeds {
    states_areas(result.accounts, survey, limits, packed.decode(result.bytes))
  }

  // No reader of the statement finds a change that's larger than the allowance printed beside it.
  claim if succeeds {
    every account in result.accounts {
      -account.allowed_error <= account.decoded - account.surveyed <= account.allowed_error
    }
  }

  if find_fault(survey) is some(fault) { fail fault }
  rounded = packed.encode(round(survey, limits))
  exact = packed.encode(survey.plan)
  is_rounded = rounded.size < exact.size
  bytes = if is_rounded { rounded } else { exact }

  // What's audited is what a phone will decode, so a bug in any step above stops here.
  decoded = packed.decode(bytes) catch _ { panic("the packed map can't be read back") }
  if not is_rounded and decoded != survey.plan { panic("the exact map isn't exact") }
  accounts = audit.audit(survey, limits, decoded) catch breach {
    panic("the packed map breaks a promise: {breach}")
  }

  PackedMap { bytes, accounts, corner_count: decoded.corners.size }
}

// Packs the survey without its pegs. It fails just as `pack` does with them.
pub fn pack_thinned(survey: Survey, limits: Limits) -> PackedMap fails layout.Fault {
  claim fails == (find_fault(survey) is not none)
  claim if succeeds {
    matches_corner_for_corner(thin(survey), limits, packed.decode(result.bytes))
  }

  claim if succeeds {
    matches_parcel_for_parcel(survey, limits, packed.decode(result.bytes))
  } by {
    same_shapes_have_same_neighbors(survey.plan, thin(survey).plan)
  }

  claim if succeeds {
    states_areas(result.accounts, survey, limits, packed.decode(result.bytes))
  }

  claim if succeeds {
    every monument in survey.unused_monuments { not is_on_boundary(survey.plan, monument.at) }
  }

  claim if succeeds {
    exact = thin(survey).plan
    packed.decode(result.bytes) == exact or result.bytes.size < packed.encode(exact).size
  }

  if find_fault(survey) is some(fault) { fail fault }
  pack(thin(survey), limits) catch fault { panic("thinning spoiled the layout: {fault}") }
}

// Returns why `pack` would refuse this survey, if it would.
pub fn find_fault(survey: Survey) -> layout.Fault? {
  layout.find_fault(survey.plan) else find_touched_monument(survey)
}

fn find_touched_monument(survey: Survey) -> layout.Fault? {
  claim if result is none and has_all_its_corners(survey.plan) {
    every monument in survey.unused_monuments { not is_on_boundary(survey.plan, monument.at) }
  }

  _ = layout.locate(survey.plan, survey.unused_monuments) catch fault { return fault }
  none
}

fn round(survey: Survey, limits: Limits) -> Plan {
  allowed_errors = List.filled_by(survey.plan.parcels.size, i => {
    area = parcel_area(survey.plan.corners, survey.plan.parcels[i])
    limits.tolerance_of(survey, i).allowed_error(area)
  })

  rounding.round(survey.plan, survey.unused_monuments, allowed_errors, limits.max_shift)
}
