// Checks exactly that a plan is a sound division of land.
//
// A line sweeps the corners from west to east, and keeps the sides that it cuts in order from south
// to north. Two sides have to become adjacent in that order before they can cross (Shamos and
// Hoey). Corners with the same x are taken from south to north, as if the line leaned a little.
part proofs/spans, proofs/sweep, proofs/ordering, proofs/overlap, proofs/locating

import ./geometry {
  Places, Point, are_opposite, crosses, inner_meeting, meeting_is_on_both_lines, segments_cross,
  triangle_area, turn,
}
import ./plan { Corner, Monument, Plan, Ring, Side, all_sides, ring_sides, sides_before }
import ./soundness {
  Spot, east, has_all_its_corners, has_clear_corners, has_no_overlap, is_between, is_land_of,
  is_listed_contact, is_on_boundary, spot_at, meets_only_at_corners, position, runs_east_under,
  sides_have_length, touch_at, winding_number, winding_of,
}

// Its numbers are always indexes into the plan's own corners and parcels.
pub type Fault =
  | same_position(first: Mark, second: Mark)
  | on_side(mark: Mark, side: Side)
  | crossing(first: Side, second: Side)
  | overlap(first: Size, second: Size, near: Size)
  | stray_hole(parcel: Size, near: Size)

// Something that needs a place of its own. Only `locate` reports a monument.
pub type Mark = corner(Size) | monument(Monument)

// A side, with its ends in the order that the sweep meets them.
type Span { start: Point, end: Point, side: Side, has_parcel_above: Bool } where start < end

// Returns none if boundaries only meet at corners that they both list, and no land is in two
// parcels. Two parcels of such a plan touch exactly where they list the same corners.
pub fn find_fault(plan: Plan) -> Fault? {
  claim if result is none { meets_only_at_corners(plan) and has_no_overlap(plan) }
  claim if result is none { has_all_its_corners(plan) and has_clear_corners(plan) }
  claim if result is none { sides_have_length(plan) }
  claim if result is some(fault) { fault.is_real(plan) }

  var owners = List<Size?>()
  examine(plan, edit owners)
}

// Returns the parcel that each monument is in, if any, for a plan that's sound. It fails if one is
// on a boundary, or two are in one place.
pub fn locate(plan: Plan, monuments: [Monument]) -> List<Size?> fails Fault {
  claim if succeeds { result.size == monuments.size }
  claim if succeeds and has_all_its_corners(plan) {
    every i, monument in monuments {
      not is_on_boundary(plan, monument.at) and is_land_of(plan, monument.at, result[i])
    }
  }

  if monuments.is_empty() { return [] }
  marked = Plan { corners: plan.corners_with(monuments), parcels: plan.parcels }
  var owners = List<Size?>()
  if examine(marked, edit owners) is some(fault) {
    fail match fault {
      :same_position(:corner(first), :corner(second)) =>
        Fault.same_position(mark_for(first, plan, monuments), mark_for(second, plan, monuments))
      :on_side(:corner(corner), side) => :on_side(mark_for(corner, plan, monuments), side)
      else => fault  // The other faults are between sides, so no monument is part of them.
    }
  }

  proof if has_all_its_corners(plan) { added_corners_change_no_land(plan, marked) }
  owners.split_off(plan.corners.size)
}

// What stands at this index of `plan.corners_with(monuments)`.
fn mark_for(index: Size, plan: Plan, monuments: [Monument]) -> Mark {
  if index < plan.corners.size {
    :corner(index)
  } else {
    :monument(monuments[index - plan.corners.size])
  }
}

// If there's no fault, `owners` gets the parcel that each corner is in. That only means something
// for a corner that no parcel lists.
fn examine(plan: Plan, edit owners: List<Size?>) -> Fault? {
  claim if result is none { meets_only_at_corners(plan) and has_no_overlap(plan) }
  claim if result is none { has_all_its_corners(plan) and has_clear_corners(plan) }
  claim if result is none { sides_have_length(plan) }
  claim if result is none {
    owners.size == plan.corners.size
      and every i, corner in plan.corners { is_land_of(plan, corner.at, owners[i]) }
  }

  claim if result is some(fault) { fault.is_real(plan) }

  var order: List<Size> = List.filled_by(plan.corners.size, i => i)
  order.sort_by_int(i => plan.corners[i].at.y)
  order.sort_by_int(i => plan.corners[i].at.x)
  for i in 1..order.size {
    if plan.corners[order[i - 1]].at == plan.corners[order[i]].at {
      return :same_position(:corner(order[i - 1]), :corner(order[i]))
    }
  }

  spans = spans_in_order(plan, order)
  owners = List.filled(order.size, none)
  fault = sweep(plan, order, spans, edit owners)
  proof if fault is none { sides_meet_only_at_corners(plan, order, spans) }
  proof if fault is none { corners_are_clear(plan, order, spans) }
  fault
}

// A plan is only refused for a meeting that's really there. Of the other two faults this says
// nothing.
pub spec fn Fault.is_real(self, plan: Plan) -> Bool {
  match self {
    :same_position(:corner(first), :corner(second)) =>
      first != second and position(plan, first) == position(plan, second)
    :on_side(:corner(corner), side) => all_sides(plan).has(side)
      and is_between(position(plan, corner), position(plan, side.from), position(plan, side.to))
    :crossing(first, second) => all_sides(plan).has(first)
      and all_sides(plan).has(second)
      and crosses(
        position(plan, first.from),
        position(plan, first.to),
        position(plan, second.from),
        position(plan, second.to),
      )
    :same_position(_, _) | :on_side(_, _) => false  // A plan by itself has no unused monuments.
    :overlap(_, _, _) | :stray_hole(_, _) => true
  }
}

// Returns the spans in the order of their starts, and from south to north where they start
// together.
fn spans_in_order(plan: Plan, order: [Size]) -> List<Span> {
  proved require runs_east(plan, order) and lists_all_corners(plan, order)
  claim are_in_order(result) and are_spans_of(plan, result)

  var rank = List.filled(order.size, 0)
  for i, corner in order {
    invariant rank.size == order.size and every j in 0..i { rank[order[j]] == j }

    rank[corner] = i
  }

  prove every corner in 0..rank.size {
    0 <= rank[corner] < order.size and order[rank[corner]] == corner
  }

  var sides = plan.sides()
  sides.sort_by_int(side => min(rank[side.from], rank[side.to]))
  var spans = sides.map(side => {
    from = plan.corners[side.from].at
    to = plan.corners[side.to].at
    Span { start: min(from, to), end: max(from, to), side, has_parcel_above: from < to }
  })

  prove spans.map(span => span.side) == sides
  prove every i, span in spans {
    span.start == position(plan, order[min(rank[sides[i].from], rank[sides[i].to])])
  }

  var first = 0
  while first < spans.size {
    invariant 0 <= first <= spans.size and are_by_start(spans) and are_spans_of(plan, spans)
    invariant first == 0 or first == spans.size or spans[first - 1].start != spans[first].start

    last = end_of_fan(spans, first, spans[first].start)
    spec unsorted = spans
    proof fan_can_be_sorted(spans[first..last], spans[first].start)
    spans[first..last].sort_with((a, b) => leaves_below(a, b))
    proof fan_was_sorted(plan, unsorted, spans, first, last, unsorted[first].start)
    prove every i in first + 1..last { spans[i - 1].side_of(spans[i].end) >= 0 } by {
      prove not leaves_below(spans[first..last][i - first], spans[first..last][i - first - 1])
      angles_are_ordered(spans[i - 1], spans[i], spans[i])
    }

    first = last
  }

  spans
}

// Returns the index after the run of spans, from `first` on, that start at this point.
fn end_of_fan(spans: [Span], first: Int, start: Point) -> Int {
  claim if 0 <= first <= spans.size { is_fan(spans, first, result, start) }

  var last = first
  while last < spans.size and spans[last].start == start { last += 1 }
  last
}

// Along a shared boundary, the southern parcel's side comes first.
fn leaves_below(a: Span, b: Span) -> Bool {
  angle = turn(a.start, a.end, b.end)
  angle > 0 or (angle == 0 and not a.has_parcel_above and b.has_parcel_above)
}

fn sweep(plan: Plan, order: [Size], spans: [Span], edit owners: [Size?]) -> Fault? {
  proved require runs_east(plan, order) and are_in_order(spans) and are_spans_of(plan, spans)
  proved require every span in spans {
    is_stop(plan, order, span.start) and is_stop(plan, order, span.end)
  }

  claim if result is some(fault) { fault.is_real(plan) }
  claim if result is none { has_no_overlap(plan) }
  claim if result is none { are_located(plan, order, owners, order.size) }
  claim if result is none {
    every a in spans {
      (every b in spans { not spans_cross(a, b) })
        and every corner in order { not a.passes(position(plan, corner)) }
    }
  }

  var cut = List<Int>(), next_span = 0

  // A crossing also looks like an overlap, and is the more useful one to report. So this waits.
  var first_overlap: Fault? = none

  proof spans_have_sides(plan, spans)
  proof no_land_beyond(plan, spans, line_after(plan, order, 0))
  for passed, corner in order {
    spec line = line_after(plan, order, passed)

    invariant is_cut(spans, cut, next_span, line) and is_uncrossed(spans, line)
    invariant first_overlap is none | some(:overlap(_, _, _) | :stray_hole(_, _))
    invariant if first_overlap is none {
      take_turns(spans_of(spans, cut), none) and has_no_overlap_before(plan, line)
    }

    invariant if first_overlap is none { are_located(plan, order, owners, passed) }

    invariant every i in 0..passed {
      every span in spans { not span.passes(position(plan, order[i])) }
    }

    at = plan.corners[corner].at
    proof corner_is_next_stop(plan, order, spans, passed)
    proof cut_is_in_order(spans, cut, next_span, line, at)
    low = cut.partition_point(i => turn(spans[i].start, spans[i].end, at) > 0)
    var high = low
    while high < cut.size and turn(spans[cut[high]].start, spans[cut[high]].end, at) == 0 {
      invariant every j in low..high { spans[cut[j]].end == at and spans[cut[j]].side_of(at) == 0 }

      if spans[cut[high]].end != at { return :on_side(:corner(corner), spans[cut[high]].side) }
      high += 1
    }

    prove splits_at(spans, cut, at, low, high)
    proof corner_is_clear(spans, cut, next_span, line, at, low, high)
    spec old_cut = cut

    // The spans that end here give way to those that start here.
    count = end_of_fan(spans, next_span, at) - next_span
    resize_range(edit cut, low, high, count)
    for i in 0..count { cut[low + i] = next_span + i }
    prove is_next_cut(cut, old_cut, low, high, next_span, count)

    for checked, seam in [low, low + count] {
      // Without these, the proof takes a much longer search.
      invariant checked < 1 or is_uncrossed_at(spans, cut, low)
      invariant checked < 2 or is_uncrossed_at(spans, cut, low + count)

      if not 0 < seam < cut.size { continue }
      below = spans[cut[seam - 1]]
      above = spans[cut[seam]]
      if segments_cross(below.start, below.end, above.start, above.end) {
        return :crossing(below.side, above.side)
      }
    }

    proof cut_after_corner(spans, old_cut, next_span, line, at, low, high, count, cut)
    if first_overlap is none {
      inside = if low > 0 { spans[cut[low - 1]].parcel_above() } else { none }
      owners[corner] = inside
      proof corner_is_land_of_parcel_below(plan, spans, old_cut, next_span, line, at, low, high)
      first_overlap = find_overlap(spans[next_span..next_span + count], inside, corner)
      proof no_overlap_up_to_corner(plan, spans, old_cut, next_span, line, at)
      proof if first_overlap is none {
        turns_after_corner(plan, spans, old_cut, next_span, line, at, low, high, count, cut)
      }
    }

    next_span += count
  }

  proof no_land_beyond(plan, spans, line_after(plan, order, order.size))
  first_overlap
}

fn Span.parcel_above(self) -> Size? {
  if @has_parcel_above { @side.parcel } else { none }
}

// Walks north over the spans that start at a corner. Each parcel that it enters has to be left
// before the next is entered.
fn find_overlap(fan: [Span], parcel_below: Size?, corner: Size) -> Fault? {
  claim (result is none) == take_turns(fan, parcel_below)
  claim result is none | some(:overlap(_, _, _) | :stray_hole(_, _))

  var inside = parcel_below
  for span in fan {
    if span.has_parcel_above {
      if inside is some(other) { return :overlap(other, span.side.parcel, corner) }
    } else if inside != span.side.parcel {
      return :stray_hole(span.side.parcel, corner)
    }

    inside = span.parcel_above()
  }

  none
}

// Makes the items from low to high into `size` items, for the caller to fill in.
fn resize_range(edit items: List<Int>, low: Int, high: Int, size: Int) {
  proved require 0 <= low <= high <= items.size and size >= 0
  claim items.size == old items.size + low + size - high
  claim every i in 0..low { items[i] == (old items)[i] }
  claim every i in low + size..items.size { items[i] == (old items)[i - low - size + high] }

  if low + size < high {
    items.remove_range(low + size, high)
  } else if low + size > high {
    moved = items.size - high
    items.grow_by(low + size - high, 0)
    items.copy_items(high, low + size, moved)
  }
}

pub fn Fault.describe(self, plan: Plan, corner_names: [Text]) -> Text {
  match self {
    :same_position(first, second) =>
      "corners {first.name(corner_names)} and {second.name(corner_names)} are in the same place"
    :on_side(mark, side) =>
      "corner {mark.name(corner_names)} lies on {describe_side(side, plan, corner_names)}, "
        + "so list it there too"
    :crossing(first, second) => "{describe_side(first, plan, corner_names)} crosses "
      + describe_side(second, plan, corner_names)
    :overlap(first, second, near) =>
      "parcels {plan.parcels[first].name} and {plan.parcels[second].name} overlap "
        + "near corner {corner_names[near]}"
    :stray_hole(parcel, near) =>
      "near corner {corner_names[near]}, a hole in parcel {plan.parcels[parcel].name} "
        + "isn't surrounded by that parcel"
  }
}

fn Mark.name(self, corner_names: [Text]) -> Text {
  match self {
    :corner(corner) => corner_names[corner]
    :monument(monument) => monument.name
  }
}

fn describe_side(side: Side, plan: Plan, corner_names: [Text]) -> Text {
  "side {corner_names[side.from]}-{corner_names[side.to]} of parcel {plan.parcels[side.parcel].name}"
}
