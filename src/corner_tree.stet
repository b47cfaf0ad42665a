// Finds the corners that are near a side. It measures in floats, so its callers leave a margin.
import ./geometry { Distance, Point }
import ./plan { Corner }

const leaf_size = 8

// It starts at (x, y), and runs for `length` along the unit vector (dx, dy).
pub data Segment { x: F64, y: F64, dx: F64, dy: F64, length: F64 }

pub fn Segment.of(from: Point, to: Point) -> Segment {
  (dx, dy) = (F64(to.x - from.x), F64(to.y - from.y))
  length = (dx * dx + dy * dy).sqrt()
  Segment { x: F64(from.x), y: F64(from.y), dx: dx / length, dy: dy / length, length }
}

// Returns how far a point is beyond the nearer end, which is negative between the ends, and how far
// it is to either side.
pub fn Segment.offsets(self, x: F64, y: F64) -> (F64, F64) {
  along = (x - @x) * @dx + (y - @y) * @dy
  (max(-along, along - @length), ((x - @x) * @dy - (y - @y) * @dx).abs())
}

// Whether all of a node's box is certainly farther away than this.
pub fn Segment.clears(self, node: Node, distance: F64) -> Bool {
  (beyond, aside) = @offsets(node.x, node.y)
  (half_x, half_y) = (@dx * @length / 2.0, @dy * @length / 2.0)
  (@x + half_x - node.x).abs() > node.half_width + half_x.abs() + distance
    or (@y + half_y - node.y).abs() > node.half_height + half_y.abs() + distance
    or aside > node.half_width * @dy.abs() + node.half_height * @dx.abs() + distance
    or beyond > node.half_width * @dx.abs() + node.half_height * @dy.abs() + distance
}

// A k-d tree of the corners, whose root is node 0.
pub data Tree { nodes: List<Node>, items: List<Item> }
pub data Item { at: Point, corner: Size }

// The box around some items, by its center. Its first child, if it has any, is the next node.
pub data Node {
  x: F64,
  y: F64,
  half_width: F64,
  half_height: F64,
  longest_reach: Distance,
  start: Int,
  end: Int,
  second_child: Size = 0,
}

pub fn Node.is_leaf(self) -> Bool { @end - @start <= leaf_size }

pub fn Tree.new(corners: [Corner], reach: [Distance]) -> Tree {
  items = List.filled_by(corners.size, corner => Item { at: corners[corner].at, corner })
  var tree = Tree { nodes: [], items }
  tree.add_node(0, corners.size, reach)
  tree
}

fn Tree.add_node(edit self, start: Int, end: Int, reach: [Distance]) {
  var low = @items[start].at, high = @items[start].at, longest_reach: Distance = 0
  for item in @items[start..end] {
    low = Point { x: min(low.x, item.at.x), y: min(low.y, item.at.y) }
    high = Point { x: max(high.x, item.at.x), y: max(high.y, item.at.y) }
    longest_reach = max(longest_reach, reach[item.corner])
  }

  index = @nodes.size
  (half_width, half_height) = (F64(high.x - low.x) / 2.0, F64(high.y - low.y) / 2.0)
  (x, y) = (F64(low.x) + half_width, F64(low.y) + half_height)
  @nodes.push(Node { x, y, half_width, half_height, longest_reach, start, end })
  if @nodes[index].is_leaf() { return }

  @items[start..end].sort_by_int(item => if half_width > half_height {
    item.at.x
  } else {
    item.at.y
  })

  middle = start + (end - start) / 2
  @add_node(start, middle, reach)
  @nodes[index].second_child = @nodes.size
  @add_node(middle, end, reach)
}

// Visits each corner that has the segment within its reach, and some others that are near it.
pub fn Tree.each_near(self, segment: Segment, visit: fn(Size)) {
  var waiting: List<Size> = [0]
  while waiting.pop() is some(index) {
    node = @nodes[index]
    if segment.clears(node, F64(node.longest_reach + 1)) { continue }
    if node.is_leaf() {
      for item in @items[node.start..node.end] { visit(item.corner) }
    } else {
      waiting.extend([node.second_child, index + 1])
    }
  }
}
