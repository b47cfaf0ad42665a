// Joining, as slowly and plainly as README.md words it, and drawings to try it on.
import random
import ./geometry { Point }
import ./plan { Corner, Parcel, Plan, Ring }

pub fn join(drawn: Plan, snap: Int) -> Plan {
  var corners = List<Corner>(), parcels = copy drawn.parcels
  for corner in drawn.corners {
    if corner.is_fixed { corners.push_unique(corner) }
  }

  for edit parcel in parcels {
    for edit ring in parcel.rings {
      var merged = Ring()
      for position in ring {
        at = drawn.corners[position].at
        if corners.all(corner => dot(at, corner.at, corner.at) > snap * snap) {
          corners.push(Corner { at })
        }

        nearest =
          corners.find_min_by(corner => dot(at, corner.at, corner.at)) else panic("there's one")
        if merged.last() != nearest { merged.push(nearest) }
      }

      if merged.size > 1 and merged.first() == merged.last() { _ = merged.pop() }
      ring = merged
    }
  }

  Plan { corners, parcels }
}

fn dot(origin: Point, a: Point, b: Point) -> i128 {
  i128(a.x - origin.x) * (b.x - origin.x) + i128(a.y - origin.y) * (b.y - origin.y)
}

// Makes a drawing with one ring to a parcel, and with the monuments last.
pub fn drawing(rings: [List<(Int, Int)>], monuments: [(Int, Int)] = []) -> Plan {
  var plan = Plan { corners: [], parcels: [] }
  for i, ring in rings {
    first = plan.corners.size
    for (x, y) in ring { plan.corners.push(Corner { at: Point { x, y } }) }
    plan.parcels.push(Parcel { name: "p{i}", rings: [List.filled_by(ring.size, j => first + j)] })
  }

  for (x, y) in monuments {
    plan.corners.push(Corner { at: Point { x, y }, is_fixed: true })
  }

  plan
}

// Returns rings and monuments near the points of a small lattice, so that ties, shared sides and
// near misses are common. Some parcels have a second ring. It's seldom sound.
pub fn scribble(spacing: Int, jitter: Int, seed: Int) -> Plan {
  var rng = random.new(seed)
  rings = List.filled_by(1 + rng.below(12), _ => {
    List.filled_by(1 + rng.below(5), _ => near_lattice(edit rng, spacing, jitter))
  })

  var plan =
    drawing(rings, List.filled_by(rng.below(5), _ => near_lattice(edit rng, spacing, jitter)))
  if plan.parcels.size > 1 {
    second = plan.parcels.remove(1)
    plan.parcels[0].rings.append(second.rings)
  }

  plan
}

fn near_lattice(edit rng: random.Rng, spacing: Int, jitter: Int) -> (Int, Int) {
  x = (rng.below(5) - 2) * spacing + rng.below(jitter + 1)
  y = (rng.below(5) - 2) * spacing + rng.below(jitter + 1)
  (x, y)
}
