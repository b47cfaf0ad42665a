// Why moving corners changes no parcel's neighbors, if boundaries only meet at corners both before
// and after: which parcels touch then depends only on the corners that they list.
part of soundness

pub proof fn neighbors_are_kept(before: Plan, after: Plan) {
  require after.parcels == before.parcels
  require meets_only_at_corners(before), meets_only_at_corners(after)
  claim have_same_neighbors(before, after)

  prove every one: Size {
    every other: Size {
      touch(after, one, other) == touch(before, one, other)
        and adjoin(after, one, other) == adjoin(before, one, other)
    }
  } by {
    neighbor_is_kept(before, after, one, other)
    neighbor_is_kept(after, before, one, other)
  }
}

proof fn neighbor_is_kept(before: Plan, after: Plan, one: Size, other: Size) {
  require after.parcels == before.parcels, meets_only_at_corners(before)
  claim if touch(before, one, other) { touch(after, one, other) }
  claim if adjoin(before, one, other) { adjoin(after, one, other) }

  prove every first in all_sides(before) {
    every second in all_sides(before) {
      every places: Places {
        if touch_at(before, first, second, places) {
          any kept: Places {
            touch_at(after, first, second, kept) and (kept.avoid_ends() or not places.avoid_ends())
          }
        }
      }
    }
  } by {
    listed_contact_stays(after, first, second, places)
  }
}

proof fn listed_contact_stays(plan: Plan, first: Side, second: Side, places: Places) {
  require is_listed_contact(first, second, places), places.whole > 0
  claim any kept: Places {
    touch_at(plan, first, second, kept) and (kept.avoid_ends() or not places.avoid_ends())
  }

  kept = if join_same_corners(first, second) {
    Places { first: 1, second: 1, whole: 2 }
  } else {
    Places { first: Int(places.first != 0), second: Int(places.second != 0), whole: 1 }
  }

  prove touch_at(plan, first, second, kept)
}
