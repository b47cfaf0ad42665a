// Checks exactly that a plan is a sound division of land.
//
// A line sweeps the corners from west to east, and keeps the sides that it cuts in order from south
// to north. Two sides have to become adjacent in that order before they can cross (Shamos and
// Hoey). Corners with the same x are taken from south to north, as if the line leaned a little.
import ./geometry { Point, segments_cross, turn }
import ./plan { Plan, Side }

pub type Fault =
  | same_position(first: Size, second: Size)
  | on_side(corner: Size, side: Side)
  | crossing(first: Side, second: Side)
  | overlap(first: Size, second: Size, near: Size)
  | stray_hole(parcel: Size, near: Size)

// A side, with its ends in the order that the sweep meets them.
type Span { start: Point, end: Point, side: Side, has_parcel_above: Bool }

// Returns none if boundaries only meet at corners that they both list, and no land is in two
// parcels. Two parcels of such a plan touch exactly where they list the same corners.
pub fn find_fault(plan: Plan) -> Fault? {
  var order: List<Size> = List.filled_by(plan.corners.size, i => i)
  order.sort_by_int(i => plan.corners[i].at.y)
  order.sort_by_int(i => plan.corners[i].at.x)
  for i in 1..order.size {
    if plan.corners[order[i - 1]].at == plan.corners[order[i]].at {
      return :same_position(order[i - 1], order[i])
    }
  }

  sweep(plan, order, spans_in_order(plan, order))
}

// Returns the spans in the order of their starts, and from south to north where they start
// together.
fn spans_in_order(plan: Plan, order: [Size]) -> List<Span> {
  var rank = List.filled(order.size, 0)
  for position, corner in order { rank[corner] = position }

  var sides = plan.sides()
  sides.sort_by_int(side => min(rank[side.from], rank[side.to]))
  var spans = sides.map(side => {
    from = plan.corners[side.from].at
    to = plan.corners[side.to].at
    Span { start: min(from, to), end: max(from, to), side, has_parcel_above: from < to }
  })

  var first = 0
  while first < spans.size {
    last = end_of_fan(spans, first, spans[first].start)
    spans[first..last].sort_with((a, b) => leaves_below(a, b))
    first = last
  }

  spans
}

// Returns the index after the run of spans, from `first` on, that start at this point.
fn end_of_fan(spans: [Span], first: Int, start: Point) -> Int {
  var last = first
  while last < spans.size and spans[last].start == start { last += 1 }
  last
}

// Along a shared boundary, the southern parcel's side comes first.
fn leaves_below(a: Span, b: Span) -> Bool {
  angle = turn(a.start, a.end, b.end)
  angle > 0 or (angle == 0 and not a.has_parcel_above and b.has_parcel_above)
}

fn sweep(plan: Plan, order: [Size], spans: [Span]) -> Fault? {
  var cut = List<Int>(), next_span = 0

  // A crossing also looks like an overlap, and is the more useful one to report. So this waits.
  var first_overlap: Fault? = none

  for corner in order {
    at = plan.corners[corner].at
    low = cut.partition_point(i => turn(spans[i].start, spans[i].end, at) > 0)
    var high = low
    while high < cut.size and turn(spans[cut[high]].start, spans[cut[high]].end, at) == 0 {
      if spans[cut[high]].end != at { return :on_side(corner, spans[cut[high]].side) }
      high += 1
    }

    // The spans that end here give way to those that start here.
    count = end_of_fan(spans, next_span, at) - next_span
    resize_range(edit cut, low, high, count)
    for i in 0..count { cut[low + i] = next_span + i }

    for seam in [low, low + count] {
      if not 0 < seam < cut.size { continue }
      below = spans[cut[seam - 1]]
      above = spans[cut[seam]]
      if segments_cross(below.start, below.end, above.start, above.end) {
        return :crossing(below.side, above.side)
      }
    }

    if first_overlap is none {
      inside = if low > 0 { spans[cut[low - 1]].parcel_above() } else { none }
      first_overlap = find_overlap(spans[next_span..next_span + count], inside, corner)
    }

    next_span += count
  }

  first_overlap
}

fn Span.parcel_above(self) -> Size? {
  if @has_parcel_above { @side.parcel } else { none }
}

// Walks north over the spans that start at a corner. Each parcel that it enters has to be left
// before the next is entered.
fn find_overlap(fan: [Span], parcel_below: Size?, corner: Size) -> Fault? {
  var inside = parcel_below
  for span in fan {
    if span.has_parcel_above {
      if inside is some(other) { return :overlap(other, span.side.parcel, corner) }
    } else if inside != span.side.parcel {
      return :stray_hole(span.side.parcel, corner)
    }

    inside = span.parcel_above()
  }

  none
}

// Makes the items from low to high into `size` items, for the caller to fill in.
fn resize_range(edit items: List<Int>, low: Int, high: Int, size: Int) {
  if low + size < high {
    items.remove_range(low + size, high)
  } else if low + size > high {
    moved = items.size - high
    items.grow_by(low + size - high, 0)
    items.copy_items(high, low + size, moved)
  }
}

pub fn Fault.describe(self, plan: Plan, corner_names: [Text]) -> Text {
  match self {
    :same_position(first, second) =>
      "corners {corner_names[first]} and {corner_names[second]} are in the same place"
    :on_side(corner, side) =>
      "corner {corner_names[corner]} lies on {describe_side(side, plan, corner_names)}, "
        + "so list it there too"
    :crossing(first, second) => "{describe_side(first, plan, corner_names)} crosses "
      + describe_side(second, plan, corner_names)
    :overlap(first, second, near) =>
      "parcels {plan.parcels[first].name} and {plan.parcels[second].name} overlap "
        + "near corner {corner_names[near]}"
    :stray_hole(parcel, near) =>
      "near corner {corner_names[near]}, a hole in parcel {plan.parcels[parcel].name} "
        + "isn't surrounded by that parcel"
  }
}

fn describe_side(side: Side, plan: Plan, corner_names: [Text]) -> Text {
  "side {corner_names[side.from]}-{corner_names[side.to]} of parcel {plan.parcels[side.parcel].name}"
}
