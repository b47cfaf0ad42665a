fn at(x: Coordinate, y: Coordinate) -> Point { Point { x, y } }

test "a turn is exact at the ends of the range" {
  far = max_coordinate
  expect turn(at(-far, -far), at(far, far), at(far - 1, far - 1)) == 0
  expect turn(at(-far, -far), at(far, far - 1), at(far - 1, far - 2)) == -1
  expect turn(at(-far, -far), at(far, -far), at(far, far)) == i128(2 * far) * (2 * far)
}

test "segments that only touch don't cross" {
  expect segments_cross(at(0, 0), at(4, 4), at(0, 4), at(4, 0))
  expect not segments_cross(at(0, 0), at(4, 4), at(0, 4), at(2, 2))
  expect not segments_cross(at(0, 0), at(4, 4), at(2, 2), at(6, 6))
  expect not segments_cross(at(0, 0), at(1, 1), at(0, 4), at(4, 0))
}

expect at(3, 4).is_within(5, at(0, 0)) and not at(3, 5).is_within(5, at(0, 0))
expect square_meters(5_000_000) == "2.5000000"
expect square_meters(-1) == "-0.0000005"
