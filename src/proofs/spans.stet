// How two spans lie with respect to each other. All of the multiplication in the sweep's proof is
// here, and the rest of it only compares numbers.
part of layout

spec fn Span.width(self) -> Int { east(@end) - east(@start) }

// This is 1 if the point is above the span's line, 0 if it's on it, and -1 if it's below.
spec fn Span.side_of(self, point: Point) -> Int { sign_of(triangle_area(@start, @end, point)) }

spec fn sign_of(number: Int) -> Int {
  if number > 0 { 1 } else if number < 0 { -1 } else { 0 }
}

// Whether the point is on the span, and isn't one of its ends.
spec fn Span.passes(self, point: Point) -> Bool {
  east(@start) < east(point) < east(@end) and @side_of(point) == 0
}

spec fn spans_cross(a: Span, b: Span) -> Bool { crosses(a.start, a.end, b.start, b.end) }

// A multiple of how far b's line is above a's, where the sweep's line cuts them.
spec fn gap(a: Span, b: Span, line: Int) -> Int {
  opaque
  (a.start.x * a.end.y - a.end.x * a.start.y) * b.width()
    - (b.start.x * b.end.y - b.end.x * b.start.y) * a.width()
    + widening(a, b) * line
}

spec fn widening(a: Span, b: Span) -> Int {
  opaque
  (a.end.x - a.start.x) * (b.end.y - b.start.y) - (a.end.y - a.start.y) * (b.end.x - b.start.x)
}

// The sweep cuts both spans from the first of these lines to the second.
spec fn later_start(a: Span, b: Span) -> Int { max(east(a.start), east(b.start)) }
spec fn earlier_end(a: Span, b: Span) -> Int { min(east(a.end), east(b.end)) }

spec fn starts_below(a: Span, b: Span) -> Bool { gap(a, b, later_start(a, b)) >= 0 }

spec fn stays_below(a: Span, b: Span) -> Bool {
  starts_below(a, b) and gap(a, b, earlier_end(a, b)) >= 0
}

// The gap changes steadily, so it changes its sign at most once.
proof fn gap_is_steady(a: Span, b: Span, line: Int, other: Int) {
  claim sign_of(gap(a, b, other) - gap(a, b, line))
    == if other > line {
      sign_of(widening(a, b))
    } else if other < line {
      -sign_of(widening(a, b))
    } else {
      0
    }

  // This is why: the gap is a straight line's height.
  prove gap(a, b, other) - gap(a, b, line) == widening(a, b) * (other - line)
}

// A point that's above one span's line, and isn't above the other's, shows which is higher there.
proof fn gap_at_point(a: Span, b: Span, point: Point) {
  claim if a.side_of(point) > b.side_of(point) { gap(a, b, east(point)) > 0 }
  claim if a.side_of(point) < b.side_of(point) { gap(a, b, east(point)) < 0 }
  claim if a.side_of(point) == 0 and b.side_of(point) == 0 { gap(a, b, east(point)) == 0 }

  (above_a, above_b) = (triangle_area(a.start, a.end, point), triangle_area(b.start, b.end, point))
  prove gap(a, b, east(point)) == above_a * b.width() - above_b * a.width() by {
    unfold gap(a, b, east(point))
  }
}

proof fn sign_of_product(number: Int, factor: Int) {
  require factor > 0
  claim sign_of(number * factor) == sign_of(number)
}

proof fn crossing_changes_the_gap(a: Span, b: Span) {
  claim spans_cross(a, b)
    == (are_opposite(gap(a, b, east(a.start)), gap(a, b, east(a.end)))
      and are_opposite(gap(a, b, east(b.start)), gap(a, b, east(b.end))))

  gap_at_point(a, b, a.start)
  gap_at_point(a, b, a.end)
  gap_at_point(a, b, b.start)
  gap_at_point(a, b, b.end)
}

proof fn order_is_kept(a: Span, b: Span, point: Point) {
  require stays_below(a, b), later_start(a, b) <= east(point) <= earlier_end(a, b)
  claim a.side_of(point) >= b.side_of(point)

  gap_at_point(a, b, point)
  gap_is_steady(a, b, later_start(a, b), east(point))
}

// Spans that are apart at one point, and don't cross, are in the same order all along.
proof fn apart_at(a: Span, b: Span, point: Point) {
  require a.side_of(point) > b.side_of(point), later_start(a, b) <= east(point) <= earlier_end(a, b)
  require not spans_cross(a, b)
  claim stays_below(a, b)

  gap_at_point(a, b, point)
  crossing_changes_the_gap(a, b)
  gap_is_steady(a, b, east(b.start), east(point))
  gap_is_steady(a, b, east(point), east(b.end))
}

proof fn fan_out(a: Span, b: Span) {
  require a.start == b.start, a.side_of(b.end) >= 0
  claim stays_below(a, b)

  // The gap is zero where they start, and doesn't narrow from there.
  prove gap(a, b, east(a.start)) == 0 and widening(a, b) >= 0

  gap_is_steady(a, b, east(a.start), earlier_end(a, b))
}

// Spans can't cross if they're in the same order at both ends of the stretch that cuts them both,
// or if there's no such stretch.
proof fn no_crossing(a: Span, b: Span) {
  require stays_below(a, b) or earlier_end(a, b) <= later_start(a, b)
  claim not spans_cross(a, b) and not spans_cross(b, a)

  crossing_changes_the_gap(a, b)
  gap_is_steady(a, b, east(a.start), east(a.end))
  gap_is_steady(a, b, east(b.start), east(b.end))
  gap_is_steady(a, b, east(a.start), east(b.start))
  gap_is_steady(a, b, east(a.end), east(b.end))
}

proof fn order_is_kept_at_spot(a: Span, b: Span, spot: Spot) {
  require stays_below(a, b), spot.parts > 0
  require east(a.start) * spot.parts <= spot.east() < east(a.end) * spot.parts
  require east(b.start) * spot.parts <= spot.east() < east(b.end) * spot.parts
  claim sign_of(spot.left_of(a.start, a.end)) >= sign_of(spot.left_of(b.start, b.end))

  (above_a, above_b) = (spot.left_of(a.start, a.end), spot.left_of(b.start, b.end))
  line = if widening(a, b) >= 0 { later_start(a, b) } else { earlier_end(a, b) }
  gap_at_spot(a, b, spot, line)
  prove widening(a, b) * (spot.east() - line * spot.parts) >= 0
  sign_of_product(above_a, b.width())
}

proof fn gap_at_spot(a: Span, b: Span, spot: Spot, line: Int) {
  claim spot.left_of(a.start, a.end) * b.width() - spot.left_of(b.start, b.end) * a.width()
    == gap(a, b, line) * spot.parts + widening(a, b) * (spot.east() - line * spot.parts)
}
