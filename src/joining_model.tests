// Joining, as slowly and plainly as README.md words it, and drawings to try it on.
import big
import random
import ./geometry { Point }
import ./plan { Corner, Parcel, Plan, Ring }

pub fn join(drawn: Plan, snap: Int) -> Plan {
  list_corners_on_sides(list_corners_on_sides(merge_corners(drawn, snap), snap), snap)
}

fn merge_corners(drawn: Plan, snap: Int) -> Plan {
  var corners = List<Corner>(), parcels = copy drawn.parcels
  for corner in drawn.corners {
    if corner.is_fixed { corners.push_unique(corner) }
  }

  for edit parcel in parcels {
    for edit ring in parcel.rings {
      var merged = Ring()
      for position in ring {
        at = drawn.corners[position].at
        if corners.all(corner => dot(at, corner.at, corner.at) > snap * snap) {
          corners.push(Corner { at })
        }

        nearest =
          corners.find_min_by(corner => dot(at, corner.at, corner.at)) else panic("there's one")
        if merged.last() != nearest { merged.push(nearest) }
      }

      if merged.size > 1 and merged.first() == merged.last() { _ = merged.pop() }
      ring = merged
    }
  }

  Plan { corners, parcels }
}

fn list_corners_on_sides(take plan: Plan, snap: Int) -> Plan {
  rings = plan.parcels.flat_map(parcel => copy parcel.rings)
  points = plan.corners.map(corner => corner.at)
  chosen = List.filled_by(points.size, corner => nearest_side(corner, points, rings, snap))
  for edit parcel in plan.parcels {
    for edit ring in parcel.rings {
      ring = sides(ring).flat_map(((a, b)) => {
        [a] + corners_on(a, b, chosen, points) + corners_on(b, a, chosen, points).reversed()
      })
    }
  }

  plan
}

fn sides(ring: Ring) -> List<(Size, Size)> {
  List.filled_by(ring.size, i => (ring[i], ring[(i + 1) % ring.size]))
}

fn corners_on(a: Size, b: Size, chosen: [(Size, Size)?], points: [Point]) -> List<Size> {
  corners: List<Size> = List.filled_by(points.size, i => i)
  corners.filter(i => chosen[i] == (a, b)).sorted_by(i => dot(points[a], points[b], points[i]))
}

fn nearest_side(corner: Size, points: [Point], rings: [Ring], snap: Int) -> (Size, Size)? {
  own = rings.filter(ring => ring.has(corner)).flat_map(ring => sides(ring))
  var best: (Size, Size)? = none, least = Fraction { top: whole(snap * snap), bottom: whole(1) }
  for (from, to) in rings.flat_map(ring => sides(ring)) {
    (p, a, b) = (points[corner], points[from], points[to])
    if own.has((from, to)) or own.has((to, from)) or dot(a, b, p) <= 0 or dot(b, a, p) <= 0 {
      continue
    }

    // By Pythagoras, this is the square of its distance from the side.
    (along, bottom) = (whole(dot(a, b, p)), whole(dot(a, b, b)))
    distance = Fraction { top: whole(dot(a, p, p)).mul(bottom).sub(along.mul(along)), bottom }
    order = distance.top.mul(least.bottom).compare(least.top.mul(distance.bottom))
    if order < 0 or (order == 0 and best is none) { (best, least) = ((from, to), distance) }
  }

  best
}

type Fraction { top: big.Integer, bottom: big.Integer }

fn whole(n: i128) -> big.Integer { big.Integer.from_i128(n) }

fn dot(origin: Point, a: Point, b: Point) -> i128 {
  i128(a.x - origin.x) * (b.x - origin.x) + i128(a.y - origin.y) * (b.y - origin.y)
}

// Makes a drawing with one ring to a parcel, and with the monuments last.
pub fn drawing(rings: [List<(Int, Int)>], monuments: [(Int, Int)] = []) -> Plan {
  var plan = Plan { corners: [], parcels: [] }
  for i, ring in rings {
    first = plan.corners.size
    for (x, y) in ring { plan.corners.push(Corner { at: Point { x, y } }) }
    plan.parcels.push(Parcel { name: "p{i}", rings: [List.filled_by(ring.size, j => first + j)] })
  }

  for (x, y) in monuments {
    plan.corners.push(Corner { at: Point { x, y }, is_fixed: true })
  }

  plan
}

// Returns rings and monuments near the points of a small lattice, so that ties, shared sides and
// near misses are common. Some parcels have a second ring. It's seldom sound.
pub fn scribble(spacing: Int, jitter: Int, seed: Int) -> Plan {
  var rng = random.new(seed)
  rings = List.filled_by(1 + rng.below(12), _ => {
    List.filled_by(1 + rng.below(5), _ => near_lattice(edit rng, spacing, jitter))
  })

  var plan =
    drawing(rings, List.filled_by(rng.below(5), _ => near_lattice(edit rng, spacing, jitter)))
  if plan.parcels.size > 1 {
    second = plan.parcels.remove(1)
    plan.parcels[0].rings.append(second.rings)
  }

  plan
}

fn near_lattice(edit rng: random.Rng, spacing: Int, jitter: Int) -> (Int, Int) {
  x = (rng.below(5) - 2) * spacing + rng.below(jitter + 1)
  y = (rng.below(5) - 2) * spacing + rng.below(jitter + 1)
  (x, y)
}
