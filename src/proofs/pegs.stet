// Why numbering the corners again leaves each ring with the same corners.
part of thinning

spec fn is_renumbering(plan: Plan, new_index: [Size?], corners: [Corner]) -> Bool {
  every corner, index in new_index {
    (index is none) == is_peg(plan, corner)
      and if index is some(i) {
        corners.get(i) == plan.corners.get(corner) and i < corners.size
      }
  }
}

proof fn ring_is_renumbered(before: Plan, after: Plan, new_index: [Size?], ring: [Size]) {
  require is_renumbering(before, new_index, after.corners)
  require every corner in ring { corner < new_index.size }
  claim corners_of(after, ring.filter_map(corner => new_index.get(corner) else none))
    == corners_of(before, ring.filter(corner => not is_peg(before, corner)))

  if ring.size > 0 {
    ring_is_renumbered(before, after, new_index, ring[..ring.size - 1])
  }
}
