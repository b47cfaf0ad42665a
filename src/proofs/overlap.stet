// Why the sweep misses no overlap.
//
// Going north through the cut, each parcel that's entered is left before the next is entered. The
// sweep only checks that of the spans that start at a corner. It then holds above them too, since
// rings are closed, and so the whole cut leaves each parcel as often as it enters it. Between two
// corners, the spans under any spot are the first few of the cut, so at most one parcel is there.
part of layout

// This is 1 if going north over the span enters the parcel, and -1 if it leaves it.
spec fn Span.enters(self, parcel: Size) -> Int {
  if @side.parcel != parcel { 0 } else if @has_parcel_above { 1 } else { -1 }
}

// The parcel that one is in after going north over `count` of these spans.
spec fn parcel_after(spans: [Span], below: Size?, count: Int) -> Size? {
  span = spans.get(count - 1) else return below
  if span.has_parcel_above { span.side.parcel } else { none }
}

spec fn take_turns(spans: [Span], below: Size?) -> Bool {
  every i in 0..spans.size { spans[i].can_follow(parcel_after(spans, below, i)) }
}

spec fn Span.can_follow(self, inside: Size?) -> Bool {
  if @has_parcel_above { inside is none } else { inside == @side.parcel }
}

spec fn spans_of(spans: [Span], cut: [Int]) -> [Span] {
  if every i in cut { 0 <= i < spans.size } { cut.map(i => spans[i]) } else { [] }
}

spec fn times_entered(spans: [Span], parcel: Size) -> Int { spans.sum(span => span.enters(parcel)) }

spec fn Span.winding(self, parcel: Size, spot: Spot) -> Int {
  if runs_east_under(@start, @end, spot) { @enters(parcel) } else { 0 }
}

spec fn Span.is_open(self, line: Int) -> Bool { east(@start) <= line < east(@end) }

spec fn has_one_owner(plan: Plan, spot: Spot) -> Bool {
  any owner: Size? {
    every parcel: Size { winding_number(plan, parcel, spot) == Int(owner == parcel) }
  }
}

spec fn has_no_overlap_before(plan: Plan, line: Int) -> Bool {
  every spot: Spot {
    spot.parts <= 0 or spot.east() >= line * spot.parts or has_one_owner(plan, spot)
  }
}

proof fn turns_add_up(spans: [Span], below: Size?, count: Int, parcel: Size) {
  require take_turns(spans, below), 0 <= count <= spans.size
  claim times_entered(spans[..count], parcel)
    == Int(parcel_after(spans, below, count) == parcel) - Int(below == parcel)

  if count > 0 { turns_add_up(spans, below, count - 1, parcel) }
}

// A sum needs only the listed terms, if all the others are zero.
proof fn sum_of_listed(terms: [Int], listed: [Int]) {
  require every i in listed { 0 <= i < terms.size }
  require every j in 0..listed.size {
    every i in 0..j { listed[i] != listed[j] }
  }

  require every i in 0..terms.size { terms[i] == 0 or listed.has(i) }
  claim terms.sum() == listed.sum(i => terms[i])
  decreases listed.size

  if listed.last() is some(last) {
    (others, rest) = (terms.with_item_at(last, 0), listed[..listed.size - 1])
    sum_of_listed(others, rest)
  }
}

proof fn sum_over_cut(spans: [Span], cut: [Int], started: Int, line: Int, term: fn(Span) -> Int) {
  require is_cut(spans, cut, started, line)
  require every span in spans { span.is_open(line) or term(span) == 0 }
  claim spans.sum(term) == spans_of(spans, cut).sum(term)

  terms = spans.map(term)
  sum_of_listed(terms, cut)
  sum_same(cut, i => terms[i], i => term(spans[i]))
}

proof fn sum_over_sides(
  plan: Plan,
  spans: [Span],
  of_span: fn(Span) -> Int,
  of_side: fn(Side) -> Int,
) {
  require are_spans_of(plan, spans), every span in spans { of_span(span) == of_side(span.side) }
  claim spans.sum(of_span) == all_sides(plan).sum(of_side)

  permutation_sum(spans.map(span => span.side), all_sides(plan), of_side)
}

// This is 1 if the side is the parcel's and goes east over the line, and -1 if it goes west.
spec fn eastward(plan: Plan, side: Side, parcel: Size, line: Int) -> Int {
  if side.parcel != parcel { return 0 }
  Int(east(position(plan, side.from)) <= line) - Int(east(position(plan, side.to)) <= line)
}

proof fn ring_comes_back(
  plan: Plan,
  ring: [Size],
  owner: Size,
  parcel: Size,
  line: Int,
  count: Int,
) {
  require 0 < count <= ring.size
  claim ring_sides(ring, owner)[..count].sum(side => eastward(plan, side, parcel, line))
    == eastward(
      plan,
      Side { from: ring[0], to: ring[count % ring.size], parcel: owner },
      parcel,
      line,
    )

  if count > 1 { ring_comes_back(plan, ring, owner, parcel, line, count - 1) }
}

proof fn rings_come_back(plan: Plan, rings: [Ring], owner: Size, parcel: Size, line: Int) {
  claim rings
      .flat_map(ring => ring_sides(ring, owner))
      .sum(side => eastward(plan, side, parcel, line))
    == 0
  decreases rings.size

  if rings.last() is some(ring) {
    rings_come_back(plan, rings[..rings.size - 1], owner, parcel, line)
    if ring.size > 0 { ring_comes_back(plan, ring, owner, parcel, line, ring.size) }
  }
}

proof fn parcels_come_back(plan: Plan, count: Int, parcel: Size, line: Int) {
  claim sides_before(plan.parcels, count).sum(side => eastward(plan, side, parcel, line)) == 0

  if 0 < count <= min(plan.parcels.size, 1 << 56) {
    parcels_come_back(plan, count - 1, parcel, line)
    rings_come_back(plan, plan.parcels[count - 1].rings, count - 1, parcel, line)
  }
}

proof fn cut_leaves_what_it_enters(
  plan: Plan,
  spans: [Span],
  cut: [Int],
  started: Int,
  line: Int,
  parcel: Size,
) {
  require are_spans_of(plan, spans), is_cut(spans, cut, started, line)
  claim times_entered(spans_of(spans, cut), parcel) == 0

  parcels_come_back(plan, plan.parcels.size, parcel, line)
  sum_over_sides(
    plan,
    spans,
    span => eastward(plan, span.side, parcel, line),
    side => eastward(plan, side, parcel, line),
  )
  sum_over_cut(spans, cut, started, line, span => eastward(plan, span.side, parcel, line))
  sum_same(
    spans_of(spans, cut),
    span => eastward(plan, span.side, parcel, line),
    span => span.enters(parcel),
  )
}

proof fn fan_keeps_turns(open: [Span], low: Int, high: Int, fan: [Span]) {
  require 0 <= low <= high <= open.size,
    take_turns(open, none),
    take_turns(fan, parcel_after(open, none, low))
  require every parcel: Size {
    times_entered(open[..low] + fan + open[high..], parcel) == times_entered(open, parcel)
  }

  claim take_turns(open[..low] + fan + open[high..], none)

  below = parcel_after(open, none, low)
  (was, now) = (parcel_after(open, none, high), parcel_after(fan, below, fan.size))
  if (was else now) is some(parcel) {
    turns_add_up(open, none, low, parcel)
    turns_add_up(open, none, high, parcel)
    turns_add_up(fan, below, fan.size, parcel)
  }

  // So the spans above the corner have the same parcel below them as before.
  prove was == now
}

proof fn turns_after_corner(
  plan: Plan,
  spans: [Span],
  cut: [Int],
  started: Int,
  line: Int,
  at: Point,
  low: Int,
  high: Int,
  count: Int,
  next: [Int],
) {
  require are_spans_of(plan, spans), is_cut(spans, cut, started, line)
  require is_next_cut(next, cut, low, high, started, count),
    is_cut(spans, next, started + count, east(at))
  require take_turns(spans_of(spans, cut), none)
  require take_turns(spans[started..started + count], parcel_after(spans_of(spans, cut), none, low))
  claim take_turns(spans_of(spans, next), none)

  (open, fan) = (spans_of(spans, cut), spans[started..started + count])
  prove spans_of(spans, next) == open[..low] + fan + open[high..]
  prove every parcel: Size {
    times_entered(spans_of(spans, next), parcel) == times_entered(open, parcel)
  } by {
    cut_leaves_what_it_enters(plan, spans, cut, started, line, parcel)
    cut_leaves_what_it_enters(plan, spans, next, started + count, east(at), parcel)
  }

  fan_keeps_turns(open, low, high, fan)
}

proof fn winding_by_spans(plan: Plan, spans: [Span], parcel: Size, spot: Spot) {
  require are_spans_of(plan, spans), spot.parts > 0
  claim winding_number(plan, parcel, spot) == spans.sum(span => span.winding(parcel, spot))

  sum_over_sides(
    plan,
    spans,
    span => span.winding(parcel, spot),
    side => if side.parcel == parcel { winding_of(plan, side, spot) } else { 0 },
  )
}

// Returns how many of the spans are under the spot, which are the first ones.
spec fn count_under(open: [Span], spot: Spot) -> Int {
  open.find_where(span => spot.left_of(span.start, span.end) <= 0) else open.size
}

proof fn spot_has_one_owner(
  plan: Plan,
  spans: [Span],
  cut: [Int],
  started: Int,
  line: Int,
  at: Point,
  spot: Spot,
) {
  require are_spans_of(plan, spans),
    is_cut(spans, cut, started, line),
    is_next_stop(spans, line, at)
  require take_turns(spans_of(spans, cut), none)
  require spot.parts > 0, line * spot.parts <= spot.east() < east(at) * spot.parts
  claim has_one_owner(plan, spot)

  open = spans_of(spans, cut)
  prove every span in open {
    east(span.start) * spot.parts <= spot.east() < east(span.end) * spot.parts
  }

  sides = open.map(span => sign_of(spot.left_of(span.start, span.end)))
  prove every j in 1..open.size { sides[j - 1] >= sides[j] } by {
    order_is_kept_at_spot(open[j - 1], open[j], spot)
  }

  never_rises(sides, open.size)
  under = count_under(open, spot)
  owner = parcel_after(open, none, under)
  prove every parcel: Size { winding_number(plan, parcel, spot) == Int(owner == parcel) } by {
    winding_by_spans(plan, spans, parcel, spot)
    sum_over_cut(spans, cut, started, line, span => span.winding(parcel, spot))
    first_spans_wind(open, under, parcel, spot)
    turns_add_up(open, none, under, parcel)
  }
}

proof fn first_spans_wind(open: [Span], under: Int, parcel: Size, spot: Spot) {
  require 0 <= under <= open.size,
    every j in 0..open.size {
      runs_east_under(open[j].start, open[j].end, spot) == (j < under)
    }

  claim open.sum(span => span.winding(parcel, spot)) == times_entered(open[..under], parcel)
}

// No land is in a parcel if it's west of all the spans, or east of them all.
proof fn no_land_beyond(plan: Plan, spans: [Span], line: Int) {
  require are_spans_of(plan, spans)
  claim if every span in spans { line <= east(span.start) } { has_no_overlap_before(plan, line) }
  claim if has_no_overlap_before(plan, line) and every span in spans { east(span.end) <= line } {
    has_no_overlap(plan)
  }

  prove every spot: Spot {
    if spot.parts > 0 and every span in spans {
      if spot.east() < line * spot.parts {
        line <= east(span.start)
      } else {
        east(span.end) <= line
      }
    } {
      has_one_owner(plan, spot)
    }
  } by {
    nobody: Size? = none
    prove every parcel: Size { winding_number(plan, parcel, spot) == Int(nobody == parcel) } by {
      winding_by_spans(plan, spans, parcel, spot)
    }
  }
}

proof fn no_overlap_up_to_corner(
  plan: Plan,
  spans: [Span],
  cut: [Int],
  started: Int,
  line: Int,
  at: Point,
) {
  require are_spans_of(plan, spans),
    is_cut(spans, cut, started, line),
    is_next_stop(spans, line, at)
  require take_turns(spans_of(spans, cut), none), has_no_overlap_before(plan, line)
  claim has_no_overlap_before(plan, east(at))

  prove every spot: Spot {
    if spot.parts > 0 and line * spot.parts <= spot.east() < east(at) * spot.parts {
      has_one_owner(plan, spot)
    }
  } by {
    spot_has_one_owner(plan, spans, cut, started, line, at, spot)
  }
}
