// How the signs of triangles' areas tell whether two segments have a point in common.
part of geometry

// A point that's on both segments is on both of their lines.
pub proof fn meeting_is_on_both_lines(a: Point, b: Point, c: Point, d: Point, places: Places) {
  require places.coincide(a, b, c, d)
  claim triangle_area(a, b, c) * (places.whole - places.second)
      + triangle_area(a, b, d) * places.second
    == 0
  claim triangle_area(c, d, a) * (places.whole - places.first)
      + triangle_area(c, d, b) * places.first
    == 0

  Places { first, second, whole } = places
  apart_x = a.x * whole + (b.x - a.x) * first - c.x * whole - (d.x - c.x) * second
  apart_y = a.y * whole + (b.y - a.y) * first - c.y * whole - (d.y - c.y) * second

  // Each sum is a combination of how far apart the two places are, which is zero.
  prove triangle_area(a, b, c) * (whole - second) + triangle_area(a, b, d) * second
    == (b.y - a.y) * apart_x - (b.x - a.x) * apart_y
  prove triangle_area(c, d, a) * (whole - first) + triangle_area(c, d, b) * first
    == (d.x - c.x) * apart_y - (d.y - c.y) * apart_x
}

pub proof fn inner_meeting(a: Point, b: Point, c: Point, d: Point, places: Places) {
  require places.coincide(a, b, c, d), places.avoid_ends()
  claim crosses(a, b, c, d)
    or (triangle_area(a, b, c) == 0
      and triangle_area(a, b, d) == 0
      and triangle_area(c, d, a) == 0
      and triangle_area(c, d, b) == 0)

  meeting_is_on_both_lines(a, b, c, d, places)
}

proof fn crossing_has_a_point(a: Point, b: Point, c: Point, d: Point) {
  require crosses(a, b, c, d)
  claim any places: Places { places.coincide(a, b, c, d) and places.avoid_ends() }

  (first, second) = (triangle_area(c, d, a), -triangle_area(a, b, c))
  whole = first - triangle_area(c, d, b)
  places = if whole > 0 {
    Places { first, second, whole }
  } else {
    Places { first: -first, second: -second, whole: -whole }
  }

  prove places.coincide(a, b, c, d) and places.avoid_ends()
}
