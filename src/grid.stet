// The grid at level n has lines 2^n millimeters apart, through the origin. So each grid's points
// are on all the finer grids too, and level 0 has every surveyed position.
import ./geometry { Coordinate, Distance, Point, max_coordinate }

pub const max_level = 40

pub type Level = Int where 0 <= it <= max_level

// Returns the level of the coarsest grid that a point is on.
pub fn level_of(point: Point) -> Level {
  min((u64.wrap(point.x) | u64.wrap(point.y)).trailing_zeros(), max_level)
}

expect level_of(Point { x: -512, y: 1024 }) == 9
expect level_of(Point { x: 512, y: 3 }) == 0
expect level_of(Point { x: 0, y: 0 }) == max_level

// A corner's candidates are this many grid lines to each side of it, so there are up to 36.
const candidate_lines = 3

// Returns the cheapest of the grid's points that are near `home` and within reach of it, or none if
// there's no such point with a finite cost.
pub inline fn cheapest_point(
  home: Point,
  reach: Distance,
  level: Level,
  cost: fn(Point) -> F64,
) -> Point? {
  (first_column, last_column) = lines_near(home.x, reach, level)
  (first_row, last_row) = lines_near(home.y, reach, level)
  var best: Point? = none, least = F64.infinity()
  for column in first_column..=last_column {
    for row in first_row..=last_row {
      point = Point { x: column * (1 << level), y: row * (1 << level) }
      if not point.is_within(reach, home) { continue }
      price = cost(point)
      if price < least { (best, least) = (point, price) }
    }
  }

  best
}

// Returns the numbers of the first and last grid lines to try.
fn lines_near(home: Coordinate, reach: Distance, level: Level) -> (Int, Int) {
  lowest = -(min(reach - home, max_coordinate) >> level)
  highest = min(home + reach, max_coordinate) >> level
  below = home >> level
  (max(below - candidate_lines + 1, lowest), min(below + candidate_lines, highest))
}

test "the candidates are the nearby grid points that are in reach and in range" {
  var seen = List<(Int, Int)>()
  best = cheapest_point(Point { x: -1, y: 9 }, 9, 3, point => {
    seen.push((point.x, point.y))
    F64(point.x - point.y)
  })

  expect seen == [(-8, 8), (0, 8), (0, 16)]
  expect best == Point { x: -8, y: 8 }
  expect cheapest_point(Point { x: 4, y: 4 }, 5, 3, _ => 0.0) is none

  edge = Point { x: max_coordinate, y: -max_coordinate }
  expect cheapest_point(edge, 100, 0, point => F64(point.y - point.x)) == edge
}
