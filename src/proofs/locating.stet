// Why the sweep finds the parcel that each corner is in.
//
// The spans under a corner are the first few of the cut. They take turns to enter and leave
// parcels, so the last of them says whose land it is.
part of layout

// `owners` is right for the first `count` corners in this order.
spec fn are_located(plan: Plan, order: [Size], owners: [Size?], count: Int) -> Bool {
  count <= order.size and every i in 0..count {
    order[i] < owners.size and is_land_of(plan, position(plan, order[i]), owners[order[i]])
  }
}

proof fn corner_is_land_of_parcel_below(
  plan: Plan,
  spans: [Span],
  cut: [Int],
  started: Int,
  line: Int,
  at: Point,
  low: Int,
  high: Int,
) {
  require are_spans_of(plan, spans),
    is_cut(spans, cut, started, line),
    is_next_stop(spans, line, at)
  require splits_at(spans, cut, at, low, high), take_turns(spans_of(spans, cut), none)
  claim is_land_of(plan, at, parcel_after(spans_of(spans, cut), none, low))

  (open, spot) = (spans_of(spans, cut), spot_at(at))

  // A span that starts or ends at the corner isn't under it, so only those that go on count.
  prove every span in spans {
    runs_east_under(span.start, span.end, spot)
      == (span.is_open(line) and span.end != at and span.side_of(at) == 1)
  }

  owner = parcel_after(open, none, low)
  prove every parcel: Size { winding_number(plan, parcel, spot) == Int(owner == parcel) } by {
    winding_by_spans(plan, spans, parcel, spot)
    sum_over_cut(spans, cut, started, line, span => span.winding(parcel, spot))
    first_spans_wind(open, low, parcel, spot)
    turns_add_up(open, none, low, parcel)
  }
}

proof fn added_corners_change_no_land(plan: Plan, marked: Plan) {
  require has_all_its_corners(plan), marked.parcels == plan.parcels
  require plan.corners.size <= marked.corners.size,
    marked.corners[..plan.corners.size] == plan.corners
  claim every spot: Spot {
    every parcel: Size {
      winding_number(marked, parcel, spot) == winding_number(plan, parcel, spot)
    }
  }
}
