// The grid at level n has lines 2^n millimeters apart, through the origin. So each grid's points
// are on all the finer grids too, and level 0 has every surveyed position.
import ./geometry { Point }

pub const max_level = 40

pub type Level = Int where 0 <= it <= max_level

// Returns the level of the coarsest grid that a point is on.
pub fn level_of(point: Point) -> Level {
  min((u64.wrap(point.x) | u64.wrap(point.y)).trailing_zeros(), max_level)
}

expect level_of(Point { x: -512, y: 1024 }) == 9
expect level_of(Point { x: 512, y: 3 }) == 0
expect level_of(Point { x: 0, y: 0 }) == max_level
