// Works out how far each corner may move, so that no choice of moves can spoil the layout.
//
// Picture all the corners sliding to their new places at once. Boundaries can only come to touch or
// cross if some corner meets a side that it doesn't belong to. If that corner and both ends of that
// side each move less than half of the gap between them, it never does. So the search for areas
// needs no geometry at all. For the same reason, no side can pass over a monument.
import ./corner_tree { Segment, Tree }
import ./geometry { Distance }
import ./plan { Monument, Plan, Side }

// Gaps are measured in floats. Coordinates are exact there, and a gap is off by under 0.002 mm even
// at the ends of their range. This is taken off each gap, so that the error is on the safe side.
const float_margin = 0.01

// Returns the reach of each of the plan's corners, which is 0 for a fixed one.
pub fn reaches(plan: Plan, monuments: [Monument], max_shift: Distance) -> List<Distance> {
  corners = plan.corners_with(monuments)
  var reach: List<Distance> = corners.map(corner => if corner.is_fixed { 0 } else { max_shift })
  sides = plan.sides()

  // A side's own length is such a gap. Using those first keeps the searches below short.
  for side in sides {
    length = Segment.of(corners[side.from].at, corners[side.to].at).length
    for corner in [side.from, side.to] { limit_to_half(edit reach[corner], length) }
  }

  tree = Tree.new(corners, reach)
  for side in sides {
    keep_apart(tree, 0, side, Segment.of(corners[side.from].at, corners[side.to].at), edit reach)
  }

  reach.truncate(plan.corners.size)
  reach
}

fn limit_to_half(edit reach: Distance, gap: F64) {
  half = max(gap - float_margin, 0.0) / 2.0
  if half < F64(reach) {
    reach = half.floor().to_int(0, reach) else panic("it's in that range")
  }
}

// Shortens reaches until no corner under this node can meet the side.
//
// `Tree.each_near` won't do here. It goes by the corners' reaches alone, so it would miss a
// monument that the side could be moved onto. This walk also goes by the reaches of the side's
// ends, and reads them again at each node, so it narrows as they shrink.
fn keep_apart(tree: Tree, index: Size, side: Side, segment: Segment, edit reach: [Distance]) {
  node = tree.nodes[index]
  safe_gap = F64(2 * max(node.longest_reach, max(reach[side.from], reach[side.to])) + 1)
  if segment.clears(node, safe_gap) { return }
  if not node.is_leaf() {
    keep_apart(tree, index + 1, side, segment, edit reach)
    keep_apart(tree, node.second_child, side, segment, edit reach)
    return
  }

  for item in tree.items[node.start..node.end] {
    (beyond, aside) = segment.offsets(F64(item.at.x), F64(item.at.y))
    if max(beyond, aside) > safe_gap or item.corner == side.from or item.corner == side.to {
      continue
    }

    gap = (max(beyond, 0.0) * max(beyond, 0.0) + aside * aside).sqrt()
    for corner in [item.corner, side.from, side.to] { limit_to_half(edit reach[corner], gap) }
  }
}
