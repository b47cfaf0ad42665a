// What it means for a plan to be a sound division of land. These definitions are only for claims.
// They try every pair of sides and every point, and use none of the code that checks a plan.
part proofs/examples, proofs/neighbors

import ./geometry { Places, Point, are_opposite, max_coordinate, triangle_area }
import ./plan { Corner, Parcel, Plan, Side, all_sides, true_area }

pub spec fn position(plan: Plan, corner: Int) -> Point {
  plan.corners.get(corner)?.at else Point { x: 0, y: 0 }
}

// Whether these places on two sides are the same point.
pub spec fn touch_at(plan: Plan, first: Side, second: Side, places: Places) -> Bool {
  places.coincide(
    position(plan, first.from),
    position(plan, first.to),
    position(plan, second.from),
    position(plan, second.to),
  )
}

// Boundaries never cross. Two sides only touch at a corner that both list, unless they join the
// same two corners, as neighbors' sides do.
pub spec fn meets_only_at_corners(plan: Plan) -> Bool {
  every first in all_sides(plan) {
    every second in all_sides(plan) {
      every places: Places {
        if touch_at(plan, first, second, places) { is_listed_contact(first, second, places) }
      }
    }
  }
}

pub spec fn is_listed_contact(first: Side, second: Side, places: Places) -> Bool {
  join_same_corners(first, second)
    or (corner_at(first, places.first, places.whole) is some(corner)
      and corner_at(second, places.second, places.whole) == corner)
}

pub spec fn join_same_corners(first: Side, second: Side) -> Bool {
  (first.from == second.from and first.to == second.to)
    or (first.from == second.to and first.to == second.from)
}

// The corner that's this fraction of the way along a side, if any.
pub spec fn corner_at(side: Side, part: Int, whole: Int) -> Size? {
  if part == 0 { side.from } else if part == whole { side.to } else { none }
}

// Whether the point is on the segment ab, and isn't one of its ends.
pub spec fn is_between(point: Point, a: Point, b: Point) -> Bool {
  triangle_area(a, b, point) == 0 and are_opposite(east(a) - east(point), east(b) - east(point))
}

pub spec fn has_all_its_corners(plan: Plan) -> Bool {
  every side in all_sides(plan) {
    side.from < plan.corners.size and side.to < plan.corners.size
  }
}

pub spec fn sides_have_length(plan: Plan) -> Bool {
  every side in all_sides(plan) { position(plan, side.from) != position(plan, side.to) }
}

// Each corner has a place of its own, and isn't partway along a side, even if no parcel lists it.
pub spec fn has_clear_corners(plan: Plan) -> Bool {
  every i, corner in plan.corners {
    (every j in 0..i { plan.corners[j].at != corner.at }) and every side in all_sides(plan) {
      not is_between(corner.at, position(plan, side.from), position(plan, side.to))
    }
  }
}

// Whether the point is at a corner, or anywhere along a side.
pub spec fn is_on_boundary(plan: Plan, point: Point) -> Bool {
  plan.corners.any(corner => corner.at == point) or any side in all_sides(plan) {
    is_between(point, position(plan, side.from), position(plan, side.to))
  }
}

// Whether two parcels' boundaries have any point in common.
pub spec fn touch(plan: Plan, one: Size, other: Size) -> Bool {
  any first in all_sides(plan) {
    any second in all_sides(plan) {
      first.parcel == one
        and second.parcel == other
        and any places: Places { touch_at(plan, first, second, places) }
    }
  }
}

// Whether they also have a point in common that isn't a corner, as they do if they share a stretch
// of boundary.
pub spec fn adjoin(plan: Plan, one: Size, other: Size) -> Bool {
  any first in all_sides(plan) {
    any second in all_sides(plan) {
      first.parcel == one and second.parcel == other and any places: Places {
        touch_at(plan, first, second, places) and places.avoid_ends()
      }
    }
  }
}

// Neighbors are judged by where the boundaries are, and not by which corners the parcels list.
pub spec fn have_same_neighbors(before: Plan, after: Plan) -> Bool {
  every one: Size {
    every other: Size {
      touch(after, one, other) == touch(before, one, other)
        and adjoin(after, one, other) == adjoin(before, one, other)
    }
  }
}

// No land is in two parcels, and no parcel counts any land twice or has a hole outside it.
pub spec fn has_no_overlap(plan: Plan) -> Bool {
  every spot: Spot {
    spot.parts <= 0 or any owner: Size? {
      every parcel: Size { winding_number(plan, parcel, spot) == Int(owner == parcel) }
    }
  }
}

// The point is in this parcel and no other, or in none at all.
pub spec fn is_land_of(plan: Plan, point: Point, owner: Size?) -> Bool {
  every parcel: Size {
    winding_number(plan, parcel, spot_at(point)) == Int(owner == parcel)
  }
}

// The point is in the same parcel afterward, or still in none, and isn't on a boundary.
pub spec fn is_on_same_land(before: Plan, after: Plan, point: Point) -> Bool {
  not is_on_boundary(after, point) and every parcel: Size {
    winding_number(after, parcel, spot_at(point)) == winding_number(before, parcel, spot_at(point))
  }
}

pub spec fn have_same_areas(before: Plan, after: Plan) -> Bool {
  after.parcels.size == before.parcels.size and every i in 0..before.parcels.size {
    true_area(after.corners, after.parcels[i]) == true_area(before.corners, before.parcels[i])
  }
}

// Each parcel has the same land and the same boundary, even between whole millimeters.
pub spec fn have_same_shapes(before: Plan, after: Plan) -> Bool {
  every parcel: Size {
    every spot: Spot {
      if spot.parts > 0 {
        winding_number(after, parcel, spot) == winding_number(before, parcel, spot)
          and is_boundary_of(after, parcel, spot) == is_boundary_of(before, parcel, spot)
      }
    }
  }
}

pub spec fn is_boundary_of(plan: Plan, parcel: Size, spot: Spot) -> Bool {
  any side in all_sides(plan) {
    side.parcel == parcel and spot.contact(position(plan, side.from), position(plan, side.to)) > 0
  }
}

// Any point, even between whole millimeters. It's at (x / parts, y / parts).
pub spec data Spot { x: Int, y: Int, parts: Int }

pub spec fn spot_at(point: Point) -> Spot { Spot { x: point.x, y: point.y, parts: 1 } }

// How many times a parcel's boundary goes around a spot. Coming from the far south, this adds one
// for each side that leads into the parcel, and takes one off for each that leads out.
pub spec fn winding_number(plan: Plan, parcel: Size, spot: Spot) -> Int {
  all_sides(plan).sum(side => if side.parcel == parcel { winding_of(plan, side, spot) } else { 0 })
}

pub spec fn winding_of(plan: Plan, side: Side, spot: Spot) -> Int {
  (from, to) = (position(plan, side.from), position(plan, side.to))
  Int(runs_east_under(from, to, spot)) - Int(runs_east_under(to, from, spot))
}

pub spec fn runs_east_under(from: Point, to: Point, spot: Spot) -> Bool {
  east(from) * spot.parts <= spot.east() < east(to) * spot.parts and spot.left_of(from, to) > 0
}

// This is positive if the spot is to the left of the line from a to b.
pub spec fn Spot.left_of(self, a: Point, b: Point) -> Int {
  (b.x - a.x) * (@y - a.y * @parts) - (b.y - a.y) * (@x - a.x * @parts)
}

// How many ways the segment ab leads from the spot. That's one at its ends, and two between them.
pub spec fn Spot.contact(self, a: Point, b: Point) -> Int {
  if @left_of(a, b) != 0 { return 0 }
  (low, high) = (min(east(a) * @parts, east(b) * @parts), max(east(a) * @parts, east(b) * @parts))
  Int(low <= @east() < high) + Int(low < @east() <= high)
}

// How far east a point is, along an axis that leans very slightly. A winding number is the same
// from any direction, and from this one no side is seen end on. It puts points in their usual
// order.
pub spec fn east(point: Point) -> Int { point.x * lean + point.y }

pub spec fn Spot.east(self) -> Int { @x * lean + @y }

const lean = 4 * max_coordinate
