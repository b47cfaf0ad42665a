// Decides whether a decoded plan keeps the promises made about its survey. It uses exact integers,
// and knows nothing of how the plan was found.
import ./geometry { Area, Distance }
import ./layout
import ./plan { Corner, Plan, parcel_area, true_area }
import ./soundness {
  has_all_its_corners, has_no_overlap, have_same_neighbors, is_on_same_land, meets_only_at_corners,
  neighbors_are_kept,
}
import ./survey { Survey }
import ./tolerance { Tolerance }

pub data Limits {
  tolerance: Tolerance,  // For the parcels that have none of their own.
  max_shift: Distance,
}

// One parcel's line in the statement.
pub data Account { surveyed: Area, decoded: Area, allowed_error: Area }

pub type Breach =
  | parcels_changed
  | corner_moved(Size)
  | area_changed(Size)
  | unsound(layout.Fault)
  | monument_on_other_land

pub fn Limits.tolerance_of(self, survey: Survey, parcel: Size) -> Tolerance {
  survey.tolerances[parcel] else @tolerance
}

// Returns an account for each parcel.
pub fn audit(survey: Survey, limits: Limits, decoded: Plan) -> List<Account> fails Breach {
  claim succeeds
    == (keeps_limits(survey, limits, decoded)
      and layout.find_fault(decoded) is none
      and keeps_monuments(survey, decoded))
  claim if succeeds and meets_only_at_corners(survey.plan) and has_all_its_corners(survey.plan) {
    matches_corner_for_corner(survey, limits, decoded)
  } by {
    neighbors_are_kept(survey.plan, decoded)
  }

  claim if succeeds { states_areas(result, survey, limits, decoded) }

  surveyed = survey.plan
  if decoded.parcels != surveyed.parcels or decoded.corners.size != surveyed.corners.size {
    fail :parcels_changed
  }

  for i, corner in surveyed.corners {
    moved = decoded.corners[i]
    shift = if corner.is_fixed { 0 } else { limits.max_shift }
    if moved.is_fixed != corner.is_fixed or not moved.at.is_within(shift, corner.at) {
      fail :corner_moved(i)
    }
  }

  var accounts = List<Account>()
  for i, parcel in surveyed.parcels {
    invariant accounts.size == i

    before = parcel_area(surveyed.corners, parcel)
    after = parcel_area(decoded.corners, parcel)
    allowed_error = limits.tolerance_of(survey, i).allowed_error(before)
    if (after - before).abs() > allowed_error { fail :area_changed(i) }
    accounts.push(Account { surveyed: before, decoded: after, allowed_error })
  }

  if layout.find_fault(decoded) is some(fault) { fail :unsound(fault) }
  if not keeps_monuments(survey, decoded) { fail :monument_on_other_land }
  accounts
}

fn keeps_monuments(survey: Survey, decoded: Plan) -> Bool {
  claim if result and has_all_its_corners(survey.plan) and has_all_its_corners(decoded) {
    monuments_keep_their_land(survey, decoded)
  }

  monuments = survey.unused_monuments
  (layout.locate(decoded, monuments) == layout.locate(survey.plan, monuments)) catch _ { false }
}

// The promises to the survey that a map was drawn from, whose every corner it lists. A thinned map
// keeps these to the thinned survey.
pub spec fn matches_corner_for_corner(survey: Survey, limits: Limits, decoded: Plan) -> Bool {
  keeps_limits(survey, limits, decoded)
    and meets_only_at_corners(decoded)
    and has_no_overlap(decoded)
    and have_same_neighbors(survey.plan, decoded)
    and monuments_keep_their_land(survey, decoded)
}

// The promises that don't depend on which corners the map lists. A thinned map keeps these to the
// whole survey too.
pub spec fn matches_parcel_for_parcel(survey: Survey, limits: Limits, decoded: Plan) -> Bool {
  decoded.parcels.size == survey.plan.parcels.size
    and (every i in 0..decoded.parcels.size {
      decoded.parcels[i].name == survey.plan.parcels[i].name
        and keeps_area(survey, limits, decoded, i)
    })
    and have_same_neighbors(survey.plan, decoded)
    and (every corner in survey.plan.corners {
      if corner.is_fixed { decoded.corners.has(corner) }
    })
    and monuments_keep_their_land(survey, decoded)
}

spec fn monuments_keep_their_land(survey: Survey, decoded: Plan) -> Bool {
  every monument in survey.unused_monuments { is_on_same_land(survey.plan, decoded, monument.at) }
}

// Every parcel has the same name and lists the same corners as before, and no corner or area has
// changed by more than it may.
spec fn keeps_limits(survey: Survey, limits: Limits, decoded: Plan) -> Bool {
  corners = survey.plan.corners
  decoded.parcels == survey.plan.parcels
    and decoded.corners.size == corners.size
    and (every i in 0..corners.size { stays_put(corners[i], decoded.corners[i], limits) })
    and (every i in 0..decoded.parcels.size { keeps_area(survey, limits, decoded, i) })
}

spec fn stays_put(before: Corner, after: Corner, limits: Limits) -> Bool {
  dx = after.at.x - before.at.x
  dy = after.at.y - before.at.y
  if before.is_fixed { return after == before }
  not after.is_fixed and dx * dx + dy * dy <= limits.max_shift * limits.max_shift
}

spec fn keeps_area(survey: Survey, limits: Limits, decoded: Plan, i: Int) -> Bool {
  before = true_area(survey.plan.corners, survey.plan.parcels[i])
  after = true_area(decoded.corners, decoded.parcels[i])
  (survey.tolerances[i] else limits.tolerance).permits(after - before, before)
}

// Each parcel has an account, with its true areas and the largest error that its tolerance permits.
pub spec fn states_areas(
  accounts: [Account],
  survey: Survey,
  limits: Limits,
  decoded: Plan,
) -> Bool {
  accounts.size == survey.plan.parcels.size
    and every i in 0..accounts.size { is_true_account(accounts[i], survey, limits, decoded, i) }
}

spec fn is_true_account(
  account: Account,
  survey: Survey,
  limits: Limits,
  decoded: Plan,
  i: Int,
) -> Bool {
  tolerance = survey.tolerances[i] else limits.tolerance
  account.surveyed == true_area(survey.plan.corners, survey.plan.parcels[i])
    and account.decoded == true_area(decoded.corners, decoded.parcels[i])
    and tolerance.permits(account.allowed_error, account.surveyed)
    and not tolerance.permits(account.allowed_error + 1, account.surveyed)
}
