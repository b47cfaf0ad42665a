// Turns a survey into a packed map, with an account of each parcel's area.
import ./audit {
  Account, Limits, matches_corner_for_corner, matches_parcel_for_parcel, states_areas,
}
import ./layout
import ./packed
import ./plan { Plan, parcel_area }
import ./rounding
import ./soundness { is_on_boundary, same_shapes_have_same_neighbors }
import ./survey { Survey }
import ./survey_check { reason_to_refuse }
import ./thinning { thin }

pub data PackedMap { bytes: List<u8>, accounts: List<Account>, corner_count: Size }

// Every survey that passes its check gets a map.
pub fn pack(survey: Survey, limits: Limits) -> PackedMap fails layout.Fault {
  claim fails == (reason_to_refuse(survey) is not none)
  claim if succeeds {
    is_good_map(result, packed.decode(result.bytes), survey, survey, limits)
  }

  if reason_to_refuse(survey) is some(fault) { fail fault }
  rounded = packed.encode(round(survey, limits))
  exact = packed.encode(survey.plan)
  is_rounded = rounded.size < exact.size
  bytes = if is_rounded { rounded } else { exact }

  // What's audited is what a phone will decode, so a bug in any step above stops here.
  decoded = packed.decode(bytes) catch _ { panic("the packed map can't be read back") }
  if not is_rounded and decoded != survey.plan { panic("the exact map isn't exact") }
  accounts = audit.audit(survey, limits, decoded) catch breach {
    panic("the packed map breaks a promise: {breach}")
  }

  PackedMap { bytes, accounts, corner_count: decoded.corners.size }
}

// Packs the survey without its pegs. It fails just as `pack` does with them.
pub fn pack_thinned(survey: Survey, limits: Limits) -> PackedMap fails layout.Fault {
  claim fails == (reason_to_refuse(survey) is not none)
  claim if succeeds {
    is_good_map(result, packed.decode(result.bytes), survey, thin(survey), limits)
  } by {
    same_shapes_have_same_neighbors(survey.plan, thin(survey).plan)
  }

  if reason_to_refuse(survey) is some(fault) { fail fault }
  pack(thin(survey), limits) catch fault { panic("thinning spoiled the layout: {fault}") }
}

// All that's promised of a map whose bytes decode to this plan. It's drawn from `source`, which is
// either the survey itself or the survey without its pegs.
spec fn is_good_map(
  map: PackedMap,
  decoded: Plan,
  survey: Survey,
  source: Survey,
  limits: Limits,
) -> Bool {
  matches_corner_for_corner(source, limits, decoded)
    and matches_parcel_for_parcel(survey, limits, decoded)
    and layout.find_fault(decoded) is none
    and (decoded == source.plan or map.bytes.size < packed.encode(source.plan).size)
    and (every monument in survey.unused_monuments { not is_on_boundary(survey.plan, monument.at) })
    and states_areas(map.accounts, survey, limits, decoded)
    and shows_no_excess(map.accounts)
}

// No reader of the statement finds a change that's larger than the allowance printed beside it.
spec fn shows_no_excess(accounts: [Account]) -> Bool {
  every account in accounts {
    -account.allowed_error <= account.decoded - account.surveyed <= account.allowed_error
  }
}

fn round(survey: Survey, limits: Limits) -> Plan {
  allowed_errors = List.filled_by(survey.plan.parcels.size, i => {
    area = parcel_area(survey.plan.corners, survey.plan.parcels[i])
    limits.tolerance_of(survey, i).allowed_error(area)
  })

  rounding.round(survey.plan, survey.unused_monuments, allowed_errors, limits.max_shift)
}
