// Why moving corners changes no parcel's neighbors, if boundaries only meet at corners both before
// and after: which parcels touch then depends only on the corners that they list.
part of soundness

pub proof fn neighbors_are_kept(before: Plan, after: Plan) {
  require after.parcels == before.parcels
  require meets_only_at_corners(before), meets_only_at_corners(after)
  claim have_same_neighbors(before, after)

  prove every one: Size {
    every other: Size {
      touch(after, one, other) == touch(before, one, other)
        and adjoin(after, one, other) == adjoin(before, one, other)
    }
  } by {
    neighbor_is_kept(before, after, one, other)
    neighbor_is_kept(after, before, one, other)
  }
}

proof fn neighbor_is_kept(before: Plan, after: Plan, one: Size, other: Size) {
  require after.parcels == before.parcels, meets_only_at_corners(before)
  claim if touch(before, one, other) { touch(after, one, other) }
  claim if adjoin(before, one, other) { adjoin(after, one, other) }

  prove every first in all_sides(before) {
    every second in all_sides(before) {
      every places: Places {
        if touch_at(before, first, second, places) {
          any kept: Places {
            touch_at(after, first, second, kept) and (kept.avoid_ends() or not places.avoid_ends())
          }
        }
      }
    }
  } by {
    listed_contact_stays(after, first, second, places)
  }
}

proof fn listed_contact_stays(plan: Plan, first: Side, second: Side, places: Places) {
  require is_listed_contact(first, second, places), places.whole > 0
  claim any kept: Places {
    touch_at(plan, first, second, kept) and (kept.avoid_ends() or not places.avoid_ends())
  }

  kept = if join_same_corners(first, second) {
    Places { first: 1, second: 1, whole: 2 }
  } else {
    Places { first: Int(places.first != 0), second: Int(places.second != 0), whole: 1 }
  }

  prove touch_at(plan, first, second, kept)
}

// Listing other corners along the same boundaries changes no neighbors either. Two parcels touch if
// some spot is on both boundaries, and adjoin if one that can't be a corner is.
pub proof fn same_shapes_have_same_neighbors(before: Plan, after: Plan) {
  require have_same_shapes(before, after)
  require meets_only_at_corners(before), meets_only_at_corners(after)
  require sides_have_length(before), sides_have_length(after)
  claim have_same_neighbors(before, after)

  prove every one: Size {
    every other: Size {
      touch(after, one, other) == touch(before, one, other)
        and adjoin(after, one, other) == adjoin(before, one, other)
    }
  } by {
    contact_has_a_spot(before, one, other)
    contact_has_a_spot(after, one, other)
    spot_is_a_contact(before, one, other)
    spot_is_a_contact(after, one, other)
  }
}

spec fn is_on_both(plan: Plan, one: Size, other: Size, spot: Spot) -> Bool {
  spot.parts > 0 and is_boundary_of(plan, one, spot) and is_boundary_of(plan, other, spot)
}

// Such a spot is between whole millimeters, so no plan has a corner there.
spec fn Spot.is_off_grid(self) -> Bool {
  every point: Point { east(point) * @parts != @east() }
}

proof fn contact_has_a_spot(plan: Plan, one: Size, other: Size) {
  require meets_only_at_corners(plan), sides_have_length(plan)
  claim if touch(plan, one, other) {
    any spot: Spot { is_on_both(plan, one, other, spot) }
  }

  claim if adjoin(plan, one, other) {
    any spot: Spot { is_on_both(plan, one, other, spot) and spot.is_off_grid() }
  }

  prove every first in all_sides(plan) {
    every second in all_sides(plan) {
      every places: Places {
        if touch_at(plan, first, second, places) {
          any spot: Spot {
            is_on_both(plan, first.parcel, second.parcel, spot)
              and (spot.is_off_grid() or not places.avoid_ends())
          }
        }
      }
    }
  } by {
    listed_contact_has_a_spot(plan, first, second, places)
  }
}

proof fn listed_contact_has_a_spot(plan: Plan, first: Side, second: Side, places: Places) {
  require is_listed_contact(first, second, places), sides_have_length(plan)
  require all_sides(plan).has(first), all_sides(plan).has(second)
  claim any spot: Spot {
    is_on_both(plan, first.parcel, second.parcel, spot)
      and (spot.is_off_grid() or not places.avoid_ends())
  }

  (a, b) = (position(plan, first.from), position(plan, first.to))
  (c, d) = (position(plan, second.from), position(plan, second.to))
  if join_same_corners(first, second) {
    spot = if east(a) < east(b) { just_after(a, b) } else { just_after(b, a) }
    if east(a) < east(b) { is_just_after(a, b) } else { is_just_after(b, a) }
    prove is_on_both(plan, first.parcel, second.parcel, spot) and spot.is_off_grid()
  } else {
    spot = spot_at(if places.first == 0 { a } else { b })
    prove spot.contact(a, b) > 0 and spot.contact(c, d) > 0
  }
}

// The spot on ab that's half a step east of a.
spec fn just_after(a: Point, b: Point) -> Spot {
  parts = 2 * (east(b) - east(a))
  Spot { x: a.x * parts + b.x - a.x, y: a.y * parts + b.y - a.y, parts }
}

proof fn is_just_after(a: Point, b: Point) {
  spec spot = just_after(a, b)

  require east(a) < east(b)

  claim spot.contact(a, b) > 0 and spot.contact(b, a) > 0 and spot.is_off_grid()

  prove spot.left_of(a, b) == 0 and spot.left_of(b, a) == 0
}

proof fn spot_is_a_contact(plan: Plan, one: Size, other: Size) {
  claim every spot: Spot {
    if is_on_both(plan, one, other, spot) {
      touch(plan, one, other) and (adjoin(plan, one, other) or not spot.is_off_grid())
    }
  }

  prove every spot: Spot {
    every first in all_sides(plan) {
      every second in all_sides(plan) {
        if spot.parts > 0
            and spot.contact(position(plan, first.from), position(plan, first.to)) > 0
            and spot.contact(position(plan, second.from), position(plan, second.to)) > 0 {
          any places: Places {
            touch_at(plan, first, second, places)
              and (places.avoid_ends() or not spot.is_off_grid())
          }
        }
      }
    }
  } by {
    spot_has_places(
      spot,
      position(plan, first.from),
      position(plan, first.to),
      position(plan, second.from),
      position(plan, second.to),
    )
  }
}

proof fn spot_has_places(spot: Spot, a: Point, b: Point, c: Point, d: Point) {
  require spot.parts > 0, spot.contact(a, b) > 0, spot.contact(c, d) > 0
  claim any places: Places {
    places.coincide(a, b, c, d) and (places.avoid_ends() or not spot.is_off_grid())
  }

  is_that_far_along(spot, a, b)
  is_that_far_along(spot, c, d)
  (first, second) = (spot.steps_from(a), spot.steps_from(c))
  (m, n) = (width(a, b), width(c, d))
  places = Places { first: first * n, second: second * m, whole: m * n * spot.parts }
  prove places.coincide(a, b, c, d) and (places.avoid_ends() or not spot.is_off_grid())
}

spec fn width(a: Point, b: Point) -> Int { max(east(b) - east(a), east(a) - east(b)) }

// How far east or west of a point the spot is, in its own parts.
spec fn Spot.steps_from(self, a: Point) -> Int {
  max(@east() - east(a) * @parts, east(a) * @parts - @east())
}

proof fn is_that_far_along(spot: Spot, a: Point, b: Point) {
  spec (part, whole) = (spot.steps_from(a), width(a, b) * spot.parts)

  require spot.parts > 0, spot.contact(a, b) > 0

  claim width(a, b) > 0 and 0 <= part <= whole and if spot.is_off_grid() { 0 < part < whole }
  claim a.x * whole + (b.x - a.x) * part == spot.x * width(a, b)
  claim a.y * whole + (b.y - a.y) * part == spot.y * width(a, b)

  // This is why: along each axis, the gap between the spot and that place is a multiple of the
  // spot's distance from the line, which is zero.
  (ahead, span) = (spot.east() - east(a) * spot.parts, east(b) - east(a))
  prove (a.x * spot.parts - spot.x) * span + (b.x - a.x) * ahead == spot.left_of(a, b)
  prove (a.y * spot.parts - spot.y) * span + (b.y - a.y) * ahead == -lean * spot.left_of(a, b)
  prove (part == ahead and width(a, b) == span) or (part == -ahead and width(a, b) == -span)
}
