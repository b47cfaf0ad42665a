// Exact geometry on whole millimeters.

// A million kilometers holds any map projection, and keeps every product well inside an i128.
pub const max_coordinate = 1_000_000_000_000

pub type Coordinate = Int where -max_coordinate <= it <= max_coordinate
pub type Distance = Int where 0 <= it <= max_coordinate

// A length as people write it. Its units are millimeters.
pub type Meters = Decimal(3)

// Points are ordered by x, and then by y.
pub data Point { x: Coordinate, y: Coordinate }

pub Point is Ordered

// An area, counted in halves of a square millimeter. In that unit, the area of any polygon whose
// corners are Points is a whole number.
pub type Area = i128

// Returns the area of the triangle abc, which is positive if c is to the left of the line from a to
// b, negative if it's to the right, and zero if it's on the line.
pub fn turn(a: Point, b: Point, c: Point) -> Area {
  i128(b.x - a.x) * (c.y - a.y) - i128(b.y - a.y) * (c.x - a.x)
}

// Whether each segment passes from one side of the other to its far side. Touching doesn't count.
pub fn segments_cross(a: Point, b: Point, c: Point, d: Point) -> Bool {
  straddles(a, b, c, d) and straddles(c, d, a, b)
}

// Whether c and d are on opposite sides of the line through a and b.
fn straddles(a: Point, b: Point, c: Point, d: Point) -> Bool {
  turn(a, b, c).sign() * turn(a, b, d).sign() < 0
}

pub fn Point.is_within(self, distance: Distance, other: Point) -> Bool {
  dx = i128(@x - other.x)
  dy = i128(@y - other.y)
  dx * dx + dy * dy <= i128(distance) * distance
}

// Returns the exact area in square meters, which takes seven decimal places.
pub fn square_meters(area: Area) -> Text {
  sign = if area < 0 { "-" } else { "" }
  whole = area.abs() / 2_000_000
  fraction = Int(area.abs() % 2_000_000) * 5
  "{sign}{whole}.{fraction.zero_pad(7)}"
}
