// Leaves out the pegs along straight sides, which add nothing to any parcel's shape.
import ./geometry { Point, turn }
import ./plan { Corner, Parcel, Plan, next_in, previous_in }
import ./survey { Survey }

// Returns the survey as if its pegs had never been in it. This can hide a fault, so check it first.
pub fn thin(surveyed: Survey) -> Survey {
  var corners = List<Corner>(), corner_names = List<Text>(), new_index = List<Size?>()

  // A peg leaves every ring that lists it, so the rest are still in the order of their first use.
  for i, is_peg in find_pegs(surveyed.plan) {
    if is_peg {
      new_index.push(none)
    } else {
      new_index.push(corners.size)
      corners.push(surveyed.plan.corners[i])
      corner_names.push(surveyed.corner_names[i])
    }
  }

  parcels = surveyed.plan.parcels.map(parcel => Parcel {
    name: parcel.name,
    rings: parcel.rings.map(ring => ring.filter_map(corner => new_index[corner])),
  })

  Survey { ..surveyed, plan: Plan { corners, parcels }, corner_names }
}

// Says of each corner whether it's a peg. A monument isn't, since its boundary could be rounded
// away from it. Nor is a corner where any ring turns, since the other rings have to meet it there.
fn find_pegs(plan: Plan) -> List<Bool> {
  var pegs = plan.corners.map(corner => not corner.is_fixed)
  for parcel in plan.parcels {
    for ring in parcel.rings {
      for i, corner in ring {
        (before, after) = (plan.corners[previous_in(ring, i)], plan.corners[next_in(ring, i)])
        if not runs_straight(before.at, plan.corners[corner].at, after.at) { pegs[corner] = false }
      }
    }
  }

  pegs
}

fn runs_straight(from: Point, through: Point, to: Point) -> Bool {
  turn(from, to, through) == 0 and min(from, to) < through < max(from, to)
}
