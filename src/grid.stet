// The grid at level n has lines 2^n millimeters apart, through the origin. So each grid's points
// are on all the finer grids too, and level 0 has every surveyed position.
import ./geometry { Coordinate, Distance, Point, max_coordinate }

pub const max_level = 40

pub type Level = Int where 0 <= it <= max_level

// Returns the level of the coarsest grid that a point is on.
pub fn level_of(point: Point) -> Level {
  min((u64.wrap(point.x) | u64.wrap(point.y)).trailing_zeros(), max_level)
}

expect level_of(Point { x: -512, y: 1024 }) == 9
expect level_of(Point { x: 512, y: 3 }) == 0
expect level_of(Point { x: 0, y: 0 }) == max_level

// A corner's candidates on a grid are where the six lines nearest to it each way cross.
const lines = 6
pub const candidate_count = lines * lines

// One number for each candidate, column by column. Loops over these become vector instructions.
pub type PerCandidate = [F64; candidate_count]

pub inline fn per_candidate(number: fn(Int) -> F64) -> PerCandidate {
  var numbers = [0.0; candidate_count]
  for i in 0..candidate_count { numbers[i] = number(i) }
  numbers
}

const columns: PerCandidate = per_candidate(i => F64(i / lines))
const rows: PerCandidate = per_candidate(i => F64(i % lines))

pub type Candidates { home: Point, reach: Distance, step: Int, first_x: Int, first_y: Int }

pub fn Candidates.new(home: Point, reach: Distance, level: Level) -> Candidates {
  step = 1 << level
  first_x = ((home.x >> level) - lines / 2 + 1) * step
  first_y = ((home.y >> level) - lines / 2 + 1) * step
  Candidates { home, reach, step, first_x, first_y }
}

// Returns how far each candidate is from this point, along x and along y.
pub inline fn Candidates.offsets_from(self, point: Point) -> (PerCandidate, PerCandidate) {
  dx = per_candidate(i => F64(@first_x - point.x) + columns[i] * F64(@step))
  dy = per_candidate(i => F64(@first_y - point.y) + rows[i] * F64(@step))
  (dx, dy)
}

// Returns the cheapest candidate that's within reach and costs less than the limit, if there is
// one.
pub inline fn Candidates.cheapest(
  self,
  costs: PerCandidate,
  limit: F64 = F64.infinity(),
) -> Point? {
  var best: Point? = none, least = limit
  for i, cost in costs {
    if cost >= least { continue }
    x = Coordinate.of(@first_x + i / lines * @step) else continue
    y = Coordinate.of(@first_y + i % lines * @step) else continue
    point = Point { x, y }
    if point.is_within(@reach, @home) { (best, least) = (point, cost) }
  }

  best
}

test "the cheapest candidate is in reach, in range and under the limit" {
  home = Point { x: -1, y: 9 }
  candidates = Candidates(home, 9, 3)
  (dx, dy) = candidates.offsets_from(home)
  expect candidates.cheapest(dx) == Point { x: -8, y: 8 }
  expect candidates.cheapest(per_candidate(i => -dy[i])) == Point { x: 0, y: 16 }
  expect candidates.cheapest(dx, limit: -7.0) is none
  expect Candidates(Point { x: 4, y: 4 }, 5, 3).cheapest(dx) is none

  edge = Point { x: -max_coordinate, y: -max_coordinate }
  expect Candidates(edge, 100, 0).cheapest(dx) == edge
}
