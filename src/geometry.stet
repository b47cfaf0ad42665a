// Exact geometry on whole millimeters.
part proofs/geometry

// A million kilometers holds any map projection, and keeps every product well inside an i128.
pub const max_coordinate = 1_000_000_000_000

pub type Coordinate = Int where -max_coordinate <= it <= max_coordinate
pub type Distance = Int where 0 <= it <= max_coordinate

// A length as people write it. Its units are millimeters.
pub type Meters = Decimal(3)

// Points are ordered by x, and then by y.
pub data Point { x: Coordinate, y: Coordinate }

pub Point is Ordered

// An area, counted in halves of a square millimeter. In that unit, the area of any polygon whose
// corners are Points is a whole number.
pub type Area = i128

// Returns the area of the triangle abc, which is positive if c is to the left of the line from a to
// b, negative if it's to the right, and zero if it's on the line.
pub fn turn(a: Point, b: Point, c: Point) -> Area {
  claim result == triangle_area(a, b, c)

  i128(b.x - a.x) * (c.y - a.y) - i128(b.y - a.y) * (c.x - a.x)
}

// The surveyor's formula for three corners.
pub spec fn triangle_area(a: Point, b: Point, c: Point) -> Int {
  (a.x * b.y - b.x * a.y) + (b.x * c.y - c.x * b.y) + (c.x * a.y - a.x * c.y)
}

// A place on each of two segments, as fractions of the way along them. So it needn't be at a whole
// millimeter.
pub spec data Places { first: Int, second: Int, whole: Int }

// Whether these places on ab and on cd are the same point. This is what it means for two segments
// to touch, and it uses none of the program's geometry.
pub spec fn Places.coincide(self, a: Point, b: Point, c: Point, d: Point) -> Bool {
  @whole > 0
    and 0 <= @first <= @whole
    and 0 <= @second <= @whole
    and a.x * @whole + (b.x - a.x) * @first == c.x * @whole + (d.x - c.x) * @second
    and a.y * @whole + (b.y - a.y) * @first == c.y * @whole + (d.y - c.y) * @second
}

pub spec fn Places.avoid_ends(self) -> Bool { 0 < @first < @whole and 0 < @second < @whole }

// Whether each segment passes from one side of the other to its far side. Touching doesn't count.
pub fn segments_cross(a: Point, b: Point, c: Point, d: Point) -> Bool {
  // They cross if they have a point in common that's not an end of either, and aren't in line.
  claim result
      == ((triangle_area(a, b, c) != 0 or triangle_area(a, b, d) != 0)
        and any places: Places { places.coincide(a, b, c, d) and places.avoid_ends() }) by {
    if crosses(a, b, c, d) { crossing_has_a_point(a, b, c, d) }
    prove every places: Places {
      if places.coincide(a, b, c, d) and places.avoid_ends() {
        crosses(a, b, c, d) or (triangle_area(a, b, c) == 0 and triangle_area(a, b, d) == 0)
      }
    } by {
      inner_meeting(a, b, c, d, places)
    }
  }

  claim result == crosses(a, b, c, d)

  straddles(a, b, c, d) and straddles(c, d, a, b)
}

pub spec fn crosses(a: Point, b: Point, c: Point, d: Point) -> Bool {
  are_opposite(triangle_area(a, b, c), triangle_area(a, b, d))
    and are_opposite(triangle_area(c, d, a), triangle_area(c, d, b))
}

pub spec fn are_opposite(m: Int, n: Int) -> Bool { m < 0 < n or n < 0 < m }

// Whether c and d are on opposite sides of the line through a and b.
fn straddles(a: Point, b: Point, c: Point, d: Point) -> Bool {
  turn(a, b, c).sign() * turn(a, b, d).sign() < 0
}

pub fn Point.is_within(self, distance: Distance, other: Point) -> Bool {
  squared_distance(self, other) <= i128(distance) * distance
}

pub fn squared_distance(a: Point, b: Point) -> i128 {
  dx = i128(a.x - b.x)
  dy = i128(a.y - b.y)
  dx * dx + dy * dy
}

// Returns the exact area in square meters, which takes seven decimal places.
pub fn square_meters(area: Area) -> Text {
  claim result == in_square_meters(area)

  sign = if area < 0 { "-" } else { "" }
  whole = area.abs() / 2_000_000
  fraction = Int(area.abs() % 2_000_000) * 5
  "{sign}{whole}.{fraction.zero_pad(7)}"
}

// Half of a square millimeter is 0.0000005 square meters.
pub spec fn in_square_meters(area: Int) -> [u8] { fixed_point_text(5 * area, 7) }
