import ./geometry { Coordinate, max_coordinate }

fn square(low: Coordinate, high: Coordinate) -> List<Corner> {
  [(low, low), (high, low), (high, high), (low, high)].map(((x, y)) => Corner {
    at: Point { x, y },
  })
}

test "a hole is taken off its parcel's area" {
  corners = square(0, 10) + square(2, 5)
  expect ring_area(corners, [4, 7, 6, 5]) == -2 * 9
  expect parcel_area(corners, Parcel { name: "a", rings: [[0, 1, 2, 3], [4, 7, 6, 5]] }) == 2 * 91
}

test "areas are exact far from the origin, and for the largest parcel" {
  far = max_coordinate
  expect ring_area(square(far - 1, far), [0, 1, 2]) == 1
  expect ring_area(square(-far, far), [0, 1, 2, 3]) == 8 * i128(far) * far
}

test "a ring's last side closes it" {
  plan = Plan { corners: square(0, 1), parcels: [Parcel { name: "a", rings: [[0, 1, 3]] }] }
  expect plan.sides().map(side => (side.from, side.to)) == [(0, 1), (1, 3), (3, 0)]
}

expect is_name("Zoë's field") and not ["", " a", "a\nb", "\u{1b}[2J"].any(name => is_name(name))
