// Slow and obvious versions of the rules, for tests. They use the plan's types, and none of the
// program's functions.
import ./geometry { Point }
import ./plan { Parcel, Plan }

fn cross(a: Point, b: Point, c: Point) -> i128 {
  i128(b.x - a.x) * (c.y - b.y) - i128(b.y - a.y) * (c.x - b.x)
}

fn edges(plan: Plan, parcel: Parcel) -> List<(Point, Point)> {
  parcel.rings.flat_map(ring => {
    List.filled_by(ring.size, i => {
      (plan.corners[ring[i]].at, plan.corners[ring[(i + 1) % ring.size]].at)
    })
  })
}

// Adds up the trapezoids under the edges, in halves of a square millimeter.
pub fn area(plan: Plan, parcel: Size) -> i128 {
  var total = i128(0)
  for (a, b) in edges(plan, plan.parcels[parcel]) { total += i128(a.x - b.x) * (a.y + b.y) }
  total
}

fn is_between(p: Point, a: Point, b: Point) -> Bool {
  cross(a, b, p) == 0 and min(a, b) < p < max(a, b)
}

pub fn is_on_boundary(plan: Plan, p: Point) -> Bool {
  plan.parcels.any(parcel => edges(plan, parcel).any(((a, b)) => p == a or is_between(p, a, b)))
}

// Returns the parcels that a point is in, if it's on no boundary. A ray that goes east from inside
// a parcel cuts an odd number of its edges.
pub fn parcels_at(plan: Plan, p: Point) -> List<Text> {
  plan.parcels.filter_map(parcel => {
    cuts = edges(plan, parcel).count(((a, b)) => {
      (a.y <= p.y < b.y and cross(a, b, p) > 0) or (b.y <= p.y < a.y and cross(a, b, p) < 0)
    })

    if cuts % 2 == 1 { some(copy parcel.name) } else { none }
  })
}

// Whether boundaries meet only at corners that both list. It tries every pair.
pub fn meets_only_at_corners(plan: Plan) -> Bool {
  points = plan.corners.map(corner => corner.at)
  if Set.of(points).size < points.size { return false }

  all_edges = plan.parcels.flat_map(parcel => edges(plan, parcel))
  for (a, b) in all_edges {
    if points.any(p => is_between(p, a, b)) { return false }
    for (c, d) in all_edges {
      splits_cd = cross(a, b, c).sign() * cross(a, b, d).sign() < 0
      if splits_cd and cross(c, d, a).sign() * cross(c, d, b).sign() < 0 { return false }
    }
  }

  true
}

// Whether the land just left of each parcel's edges is in that parcel alone, and the land just
// right of them isn't in it. This supposes that boundaries meet only at corners.
pub fn has_no_overlap(plan: Plan) -> Bool {
  boundaries = plan.parcels.map(parcel => edges(plan, parcel))
  for owner, boundary in boundaries {
    for (a, b) in boundary {
      for index, other in boundaries {
        if winding_left_of(a, b, other) != Int(index == owner) { return false }
      }

      if winding_left_of(b, a, boundary) != 0 { return false }
    }
  }

  true
}

// How often a boundary winds around a point just left of the middle of ab. It counts the edges that
// cut a ray which goes left from there, at a right angle to ab.
fn winding_left_of(a: Point, b: Point, boundary: [(Point, Point)]) -> Int {
  var winding = 0
  for (c, d) in boundary {
    c_is_ahead = is_past_middle(c, a, b)
    if c_is_ahead == is_past_middle(d, a, b) { continue }
    middle_side = cross(c, d, a) + cross(c, d, b)
    if c_is_ahead and middle_side > 0 { winding += 1 }
    if not c_is_ahead and middle_side < 0 { winding -= 1 }
  }

  winding
}

fn is_past_middle(p: Point, a: Point, b: Point) -> Bool {
  i128(2 * p.x - a.x - b.x) * (b.x - a.x) + i128(2 * p.y - a.y - b.y) * (b.y - a.y) > 0
}

pub fn is_sound(plan: Plan) -> Bool { meets_only_at_corners(plan) and has_no_overlap(plan) }

// Whether a corner isn't a monument, and every edge into it carries straight on out of it.
fn is_peg(plan: Plan, corner: Size) -> Bool {
  not plan.corners[corner].is_fixed and plan.parcels.all(parcel => parcel.rings.all(ring => {
    i = ring.find(corner) else return true
    (before, after) = (ring[(i + ring.size - 1) % ring.size], ring[(i + 1) % ring.size])
    is_between(plan.corners[corner].at, plan.corners[before].at, plan.corners[after].at)
  }))
}

// Strikes the pegs from each ring. They're still among the plan's corners, but unused.
pub fn strike_pegs(plan: Plan) -> Plan {
  parcels = plan.parcels.map(parcel => Parcel {
    name: parcel.name,
    rings: parcel.rings.map(ring => ring.filter(corner => not is_peg(plan, corner))),
  })

  Plan { corners: plan.corners, parcels }
}

// For each pair of parcels, whether they share a corner, and whether they share an edge.
pub fn neighbors(plan: Plan) -> List<(Bool, Bool)> {
  boundaries = plan.parcels.map(parcel => edges(plan, parcel))
  boundaries.flat_map(one => boundaries.map(other => {
    (one.any(((a, _)) => other.any(((c, _)) => a == c)), one.any(((a, b)) => other.has((b, a))))
  }))
}
