// Works out how far each corner may move, so that no choice of moves can spoil the layout.
//
// Picture all the corners sliding to their new places at once. Boundaries can only come to touch or
// cross if some corner meets a side that it doesn't belong to. If that corner and both ends of that
// side each move less than half of the gap between them, it never does. So the search for areas
// needs no geometry at all. For the same reason, no side can pass over a monument.
import ./geometry { Distance, Point }
import ./plan { Corner, Plan, Side }

const leaf_size = 8

// Gaps are measured in floats. Coordinates are exact there, and a gap is off by under 0.002 mm even
// at the ends of their range. This is taken off each gap, so that the error is on the safe side.
const float_margin = 0.01

// Returns each corner's reach, which is 0 for a fixed monument. `unlisted` has the monuments that
// aren't in the plan.
pub fn reaches(plan: Plan, unlisted: [Corner], max_shift: Distance) -> List<Distance> {
  corners = plan.corners + unlisted
  var reach: List<Distance> = corners.map(corner => if corner.is_fixed { 0 } else { max_shift })
  sides = plan.sides()

  // A side's own length is such a gap. Using those first keeps the searches below short.
  for side in sides {
    length = Segment.of(side, corners).length
    for corner in [side.from, side.to] { limit_to_half(edit reach[corner], length) }
  }

  tree = Tree.new(corners, reach)
  for side in sides {
    tree.keep_apart(0, side, Segment.of(side, corners), edit reach)
  }

  reach.truncate(plan.corners.size)
  reach
}

fn limit_to_half(edit reach: Distance, gap: F64) {
  half = max(gap - float_margin, 0.0) / 2.0
  if half < F64(reach) {
    reach = half.floor().to_int(0, reach) else panic("it's in that range")
  }
}

// It starts at (x, y), and runs for `length` along the unit vector (dx, dy).
type Segment { x: F64, y: F64, dx: F64, dy: F64, length: F64 }

fn Segment.of(side: Side, corners: [Corner]) -> Segment {
  from = corners[side.from].at
  to = corners[side.to].at
  (dx, dy) = (F64(to.x - from.x), F64(to.y - from.y))
  length = (dx * dx + dy * dy).sqrt()
  Segment { x: F64(from.x), y: F64(from.y), dx: dx / length, dy: dy / length, length }
}

// Returns how far a point is beyond the nearer end, which is negative between the ends, and how far
// it is to either side.
fn Segment.offsets(self, x: F64, y: F64) -> (F64, F64) {
  along = (x - @x) * @dx + (y - @y) * @dy
  (max(-along, along - @length), ((x - @x) * @dy - (y - @y) * @dx).abs())
}

// Whether all of a node's box is certainly farther away than this.
fn Segment.clears(self, node: Node, distance: F64) -> Bool {
  (beyond, aside) = @offsets(node.x, node.y)
  (half_x, half_y) = (@dx * @length / 2.0, @dy * @length / 2.0)
  (@x + half_x - node.x).abs() > node.half_width + half_x.abs() + distance
    or (@y + half_y - node.y).abs() > node.half_height + half_y.abs() + distance
    or aside > node.half_width * @dy.abs() + node.half_height * @dx.abs() + distance
    or beyond > node.half_width * @dx.abs() + node.half_height * @dy.abs() + distance
}

// A k-d tree of the corners, whose root is node 0.
type Tree { nodes: List<Node>, items: List<Item> }
type Item { at: Point, corner: Size }

// The box around some items, by its center. Its first child, if it has any, is the next node.
type Node {
  x: F64,
  y: F64,
  half_width: F64,
  half_height: F64,
  longest_reach: Distance,
  start: Int,
  end: Int,
  second_child: Size = 0,
}

fn Tree.new(corners: [Corner], reach: [Distance]) -> Tree {
  items = List.filled_by(corners.size, corner => Item { at: corners[corner].at, corner })
  var tree = Tree { nodes: [], items }
  tree.add_node(0, corners.size, reach)
  tree
}

fn Tree.add_node(edit self, start: Int, end: Int, reach: [Distance]) {
  var low = @items[start].at, high = @items[start].at, longest_reach: Distance = 0
  for item in @items[start..end] {
    low = Point { x: min(low.x, item.at.x), y: min(low.y, item.at.y) }
    high = Point { x: max(high.x, item.at.x), y: max(high.y, item.at.y) }
    longest_reach = max(longest_reach, reach[item.corner])
  }

  index = @nodes.size
  (half_width, half_height) = (F64(high.x - low.x) / 2.0, F64(high.y - low.y) / 2.0)
  (x, y) = (F64(low.x) + half_width, F64(low.y) + half_height)
  @nodes.push(Node { x, y, half_width, half_height, longest_reach, start, end })
  if end - start <= leaf_size { return }

  @items[start..end].sort_by_int(item => if half_width > half_height {
    item.at.x
  } else {
    item.at.y
  })

  middle = start + (end - start) / 2
  @add_node(start, middle, reach)
  @nodes[index].second_child = @nodes.size
  @add_node(middle, end, reach)
}

// Shortens reaches until no corner under this node can meet the side.
fn Tree.keep_apart(self, index: Size, side: Side, segment: Segment, edit reach: [Distance]) {
  node = @nodes[index]
  safe_gap = F64(2 * max(node.longest_reach, max(reach[side.from], reach[side.to])) + 1)
  if segment.clears(node, safe_gap) { return }
  if node.end - node.start > leaf_size {
    @keep_apart(index + 1, side, segment, edit reach)
    @keep_apart(node.second_child, side, segment, edit reach)
    return
  }

  for item in @items[node.start..node.end] {
    (beyond, aside) = segment.offsets(F64(item.at.x), F64(item.at.y))
    if max(beyond, aside) > safe_gap or item.corner == side.from or item.corner == side.to {
      continue
    }

    gap = (max(beyond, 0.0) * max(beyond, 0.0) + aside * aside).sqrt()
    for corner in [item.corner, side.from, side.to] { limit_to_half(edit reach[corner], gap) }
  }
}
