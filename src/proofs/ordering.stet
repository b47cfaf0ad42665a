// Why the spans are the plan's sides, in the order that the sweep needs.
part of layout

spec fn lists_all_corners(plan: Plan, order: [Size]) -> Bool {
  order.size == plan.corners.size
    and (every corner in order { corner < order.size })
    and every corner in 0..order.size { order.has(corner) }
}

spec fn Span.follows_its_side(self, plan: Plan) -> Bool {
  (from, to) = (position(plan, @side.from), position(plan, @side.to))
  @side.from < plan.corners.size
    and @side.to < plan.corners.size
    and if @has_parcel_above {
      @start == from and @end == to
    } else {
      @start == to and @end == from
    }
}

// There's one span for each of the plan's sides.
spec fn are_spans_of(plan: Plan, spans: [Span]) -> Bool {
  is_permutation(spans.map(span => span.side), all_sides(plan))
    and every span in spans { span.follows_its_side(plan) }
}

// Spans that start together all head east, so they can be sorted by their angles.
proof fn fan_can_be_sorted(fan: [Span], start: Point) {
  require every span in fan { span.start == start }
  claim is_strict_weak_order(fan, (a, b) => leaves_below(a, b))

  prove every a in fan {
    every b in fan {
      every c in fan {
        not leaves_below(a, c) or leaves_below(a, b) or leaves_below(b, c)
      }
    }
  } by {
    angles_are_ordered(a, b, c)
  }
}

proof fn angles_are_ordered(a: Span, b: Span, c: Span) {
  require a.start == b.start, b.start == c.start
  claim a.side_of(b.end) == -b.side_of(a.end)
  claim if a.side_of(b.end) <= 0 and b.side_of(c.end) <= 0 {
    a.side_of(c.end) == min(a.side_of(b.end), b.side_of(c.end))
  }

  ab = triangle_area(a.start, a.end, b.end)
  bc = triangle_area(b.start, b.end, c.end)
  ac = triangle_area(a.start, a.end, c.end)
  prove ac * b.width() == ab * c.width() + bc * a.width()
  sign_of_product(ac, b.width())
}

// Sorting one fan leaves each span's start where it was, and loses no span.
proof fn fan_was_sorted(
  plan: Plan,
  before: [Span],
  after: [Span],
  first: Int,
  last: Int,
  start: Point,
) {
  require is_fan(before, first, last, start), after.size == before.size, are_spans_of(plan, before)
  require after[..first] == before[..first], after[last..] == before[last..]
  require is_permutation(after[first..last], before[first..last])
  claim every i in 0..after.size { after[i].start == before[i].start }
  claim are_spans_of(plan, after)

  prove is_permutation(after, before)
}

// What the sweep finds of every two spans is true of every two sides.
proof fn sides_meet_only_at_corners(plan: Plan, order: [Size], spans: [Span]) {
  require runs_east(plan, order), lists_all_corners(plan, order), are_spans_of(plan, spans)
  require every a in spans {
    (every b in spans { not spans_cross(a, b) })
      and every corner in order { not a.passes(position(plan, corner)) }
  }

  claim meets_only_at_corners(plan)

  permutation_has_same_items(spans.map(span => span.side), all_sides(plan))
  prove every first in all_sides(plan) {
    every second in all_sides(plan) {
      every places: Places {
        if touch_at(plan, first, second, places) { is_listed_contact(first, second, places) }
      }
    }
  } by {
    prove spans.any(span => span.side == first) and spans.any(span => span.side == second)
    if spans.first_where(span => span.side == first) is some(a)
        and spans.first_where(span => span.side == second) is some(b) {
      prove order.has(first.from)
        and order.has(first.to)
        and order.has(second.from)
        and order.has(second.to)
      spans_touch_at_ends(plan, a, b, places)
      same_place_same_corner(plan, order, first.from, second.to)
      same_place_same_corner(plan, order, first.to, second.from)
    }
  }
}

proof fn corners_are_clear(plan: Plan, order: [Size], spans: [Span]) {
  require runs_east(plan, order), lists_all_corners(plan, order), are_spans_of(plan, spans)
  require every span in spans {
    every corner in order { not span.passes(position(plan, corner)) }
  }

  claim has_all_its_corners(plan) and has_clear_corners(plan)

  prove every i in 0..plan.corners.size {
    every side in all_sides(plan) {
      not is_between(plan.corners[i].at, position(plan, side.from), position(plan, side.to))
    }
  } by {
    prove order.has(i) and spans.any(span => span.side == side)
  }
}

proof fn same_place_same_corner(plan: Plan, order: [Size], first: Size, second: Size) {
  require runs_east(plan, order), order.has(first), order.has(second)
  claim (position(plan, first) == position(plan, second)) == (first == second)
}

proof fn spans_touch_at_ends(plan: Plan, first: Span, second: Span, places: Places) {
  require first.follows_its_side(plan), second.follows_its_side(plan)
  require touch_at(plan, first.side, second.side, places), not spans_cross(first, second)
  require not first.passes(second.start), not first.passes(second.end)
  require not second.passes(first.start), not second.passes(first.end)
  claim touch_at_ends(
    position(plan, first.side.from),
    position(plan, first.side.to),
    position(plan, second.side.from),
    position(plan, second.side.to),
    places,
  )

  only_ends_touch(
    position(plan, first.side.from),
    position(plan, first.side.to),
    position(plan, second.side.from),
    position(plan, second.side.to),
    places,
  )
}

spec fn touch_at_ends(a: Point, b: Point, c: Point, d: Point, places: Places) -> Bool {
  (a == c and b == d)
    or (a == d and b == c)
    or (end_at(a, b, places.first, places.whole) is some(end)
      and end_at(c, d, places.second, places.whole) == end)
}

spec fn end_at(a: Point, b: Point, part: Int, whole: Int) -> Point? {
  if part == 0 { a } else if part == whole { b } else { none }
}

proof fn only_ends_touch(a: Point, b: Point, c: Point, d: Point, places: Places) {
  require a != b, c != d, places.coincide(a, b, c, d), not crosses(a, b, c, d)
  require not is_between(a, c, d),
    not is_between(b, c, d),
    not is_between(c, a, b),
    not is_between(d, a, b)
  claim touch_at_ends(a, b, c, d, places)

  Places { first, second, whole } = places
  meeting_is_on_both_lines(a, b, c, d, places)
  if places.avoid_ends() { inner_meeting(a, b, c, d, places) }
  met = east(a) * (whole - first) + east(b) * first
  prove every end in [a, b, c, d] {
    mean_is_between(east(a) - east(end), east(b) - east(end), first, whole, met - east(end) * whole)
      and mean_is_between(
        east(c) - east(end),
        east(d) - east(end),
        second,
        whole,
        met - east(end) * whole,
      )
  } by {
    weighted_mean(east(a) - east(end), east(b) - east(end), first, whole)
    weighted_mean(east(c) - east(end), east(d) - east(end), second, whole)
  }
}

spec fn mean_is_between(m: Int, n: Int, part: Int, whole: Int, mean: Int) -> Bool {
  if part == 0 {
    sign_of(mean) == sign_of(m)
  } else if part == whole {
    sign_of(mean) == sign_of(n)
  } else {
    are_opposite(m, n) or sign_of(mean) == sign_of(m + n)
  }
}

proof fn weighted_mean(m: Int, n: Int, part: Int, whole: Int) {
  require 0 <= part <= whole, whole > 0
  claim mean_is_between(m, n, part, whole, m * (whole - part) + n * part)
}

proof fn spans_have_sides(plan: Plan, spans: [Span]) {
  require are_spans_of(plan, spans)
  claim every span in spans { all_sides(plan).has(span.side) }
}
