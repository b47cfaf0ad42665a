// Leaves out the pegs along straight sides, which add nothing to any parcel's shape.
part proofs/pegs, proofs/shapes

import ./geometry { Point, triangle_area, turn }
import ./plan {
  Corner, Parcel, Plan, Ring, Side, all_sides, next_in, previous_in, ring_sides, shoelace,
  sides_before, true_area,
}
import ./soundness {
  Spot, east, have_same_areas, have_same_shapes, is_between, is_boundary_of, position,
  runs_east_under, spot_at, winding_number,
}
import ./survey { Survey }

// Returns the survey as if its pegs had never been in it. This can hide a fault, so check it first.
pub fn thin(surveyed: Survey) -> Survey {
  claim lacks_just_the_pegs(surveyed.plan, result.plan)
  claim have_same_areas(surveyed.plan, result.plan) by {
    areas_are_kept(surveyed.plan, result.plan)
  }

  claim have_same_shapes(surveyed.plan, result.plan) by {
    shapes_are_kept(surveyed.plan, result.plan)
  }

  claim result.tolerances == surveyed.tolerances
  claim result.unused_monuments == surveyed.unused_monuments
  claim every corner in surveyed.plan.corners {
    if corner.is_fixed { result.plan.corners.has(corner) }
  }

  claim every corner in result.plan.corners { surveyed.plan.corners.has(corner) }

  var corners = List<Corner>(), corner_names = List<Text>(), new_index = List<Size?>()

  // A peg leaves every ring that lists it, so the rest are still in the order of their first use.
  for i, goes in find_pegs(surveyed.plan) {
    invariant new_index.size == i and is_renumbering(surveyed.plan, new_index, corners)

    if goes {
      new_index.push(none)
    } else {
      new_index.push(corners.size)
      corners.push(surveyed.plan.corners[i])
      corner_names.push(surveyed.corner_names[i])
    }
  }

  parcels = surveyed.plan.parcels.map(parcel => Parcel {
    name: parcel.name,
    rings: parcel.rings.map(ring => renumber(ring, new_index)),
  })

  prove every i, parcel in surveyed.plan.parcels {
    every j, ring in parcel.rings {
      corners_of(Plan { corners, parcels }, parcels[i].rings[j])
        == corners_of(surveyed.plan, ring.filter(corner => not is_peg(surveyed.plan, corner)))
    }
  } by {
    ring_is_renumbered(surveyed.plan, Plan { corners, parcels }, new_index, ring)
  }

  Survey { ..surveyed, plan: Plan { corners, parcels }, corner_names }
}

fn renumber(ring: [Size], new_index: [Size?]) -> Ring {
  claim result == ring.filter_map(corner => new_index.get(corner) else none)
  claim every corner in ring { corner < new_index.size }

  ring.filter_map(corner => new_index[corner])
}

// Says of each corner whether it's a peg. A monument isn't, since its boundary could be rounded
// away from it. Nor is a corner where any ring turns, since the other rings have to meet it there.
fn find_pegs(plan: Plan) -> List<Bool> {
  claim result.size == plan.corners.size
  claim every corner in 0..result.size { result[corner] == is_peg(plan, corner) }

  var pegs = plan.corners.map(corner => not corner.is_fixed)
  for parcel in plan.parcels {
    spec before = pegs
    for rings_done, ring in parcel.rings {
      invariant pegs.size == before.size and every corner in 0..pegs.size {
        pegs[corner]
          == (before[corner]
            and every j in 0..rings_done { never_turns_at(plan, parcel.rings[j], corner) })
      }

      rule_out_turns(plan, ring, edit pegs)
    }
  }

  pegs
}

fn rule_out_turns(plan: Plan, ring: [Size], edit pegs: [Bool]) {
  claim every corner in 0..pegs.size {
    pegs[corner] == ((old pegs)[corner] and never_turns_at(plan, ring, corner))
  }

  for i, corner in ring {
    invariant every each in 0..pegs.size {
      pegs[each]
        == ((old pegs)[each]
          and every j in 0..i { ring[j] != each or is_straight_at(plan, ring, j) })
    }

    (before, after) = (plan.corners[previous_in(ring, i)], plan.corners[next_in(ring, i)])
    if not runs_straight(before.at, plan.corners[corner].at, after.at) { pegs[corner] = false }
  }
}

fn runs_straight(from: Point, through: Point, to: Point) -> Bool {
  claim result == is_between(through, from, to)

  turn(from, to, through) == 0 and min(from, to) < through < max(from, to)
}

// Every parcel keeps its name and its rings, and each ring has its other corners as they were, in
// the same order.
spec fn lacks_just_the_pegs(before: Plan, after: Plan) -> Bool {
  after.parcels.size == before.parcels.size and every i, parcel in before.parcels {
    after.parcels[i].name == parcel.name
      and after.parcels[i].rings.size == parcel.rings.size
      and every j, ring in parcel.rings {
        corners_of(after, after.parcels[i].rings[j])
          == corners_of(before, ring.filter(corner => not is_peg(before, corner)))
      }
  }
}

spec fn corners_of(plan: Plan, ring: [Size]) -> [Corner?] {
  ring.map(corner => plan.corners.get(corner))
}

// It's not a monument, and every ring that lists it runs straight through it.
spec fn is_peg(plan: Plan, corner: Int) -> Bool {
  plan.corners.get(corner)?.is_fixed == false and every parcel in plan.parcels {
    every ring in parcel.rings { never_turns_at(plan, ring, corner) }
  }
}

spec fn never_turns_at(plan: Plan, ring: [Size], corner: Int) -> Bool {
  every i in 0..ring.size { ring[i] != corner or is_straight_at(plan, ring, i) }
}

spec fn is_straight_at(plan: Plan, ring: [Size], i: Int) -> Bool {
  (before, after) = (ring[index_before(ring, i)], ring[index_after(ring, i)])
  is_between(position(plan, ring[i]), position(plan, before), position(plan, after))
}

spec fn index_before(ring: [Size], i: Int) -> Int {
  if i == 0 { ring.size - 1 } else { i - 1 }
}

spec fn index_after(ring: [Size], i: Int) -> Int {
  if i == ring.size - 1 { 0 } else { i + 1 }
}
