// Why the sweep misses no crossing, and no corner that lies on a side.
//
// Each span in the cut stays below the next for as long as both last. So at each corner the cut is
// in order, and the spans that reach that corner are together. Two spans keep their order from when
// the later one starts until the earlier one ends, and so they don't cross.
part of layout

// The corners are listed from west to east, and no two are in one place.
spec fn runs_east(plan: Plan, order: [Size]) -> Bool {
  every j in 0..order.size {
    every i in 0..j {
      east(position(plan, order[i])) < east(position(plan, order[j]))
    }
  }
}

spec fn is_stop(plan: Plan, order: [Size], point: Point) -> Bool {
  any corner in order { position(plan, corner) == point }
}

// The spans are in the order of their starts, and from south to north where they start together.
spec fn are_in_order(spans: [Span]) -> Bool {
  are_by_start(spans) and every i in 1..spans.size {
    spans[i - 1].start != spans[i].start or spans[i - 1].side_of(spans[i].end) >= 0
  }
}

spec fn are_by_start(spans: [Span]) -> Bool {
  every j in 0..spans.size {
    every i in 0..j { east(spans[i].start) <= east(spans[j].start) }
  }
}

// Where the line is once it has passed this many corners.
spec fn line_after(plan: Plan, order: [Size], count: Int) -> Int {
  if 0 < count <= order.size { east(position(plan, order[count - 1])) } else { -(1 << 90) }
}

// `cut` lists the spans that have started by this line and not yet ended, from south to north.
spec fn is_cut(spans: [Span], cut: [Int], started: Int, line: Int) -> Bool {
  lists_open_spans(spans, cut, started, line)
    and (every j in 1..cut.size { stays_below(spans[cut[j - 1]], spans[cut[j]]) })
    and every j in 0..cut.size {
      every i in 0..j {
        cut[i] != cut[j] and starts_below(spans[cut[i]], spans[cut[j]])
      }
    }
}

spec fn lists_open_spans(spans: [Span], cut: [Int], started: Int, line: Int) -> Bool {
  0 <= started <= spans.size
    and (every i in 0..spans.size { (i < started) == (east(spans[i].start) <= line) })
    and (every i in cut { 0 <= i < started and east(spans[i].end) > line })
    and every i in 0..started { east(spans[i].end) <= line or cut.has(i) }
}

// Nothing crosses a span that has ended by this line.
spec fn is_uncrossed(spans: [Span], line: Int) -> Bool {
  every a in spans {
    every b in spans { east(a.end) > line or not spans_cross(a, b) }
  }
}

// No span starts or ends after this line and before this point.
spec fn is_next_stop(spans: [Span], line: Int, at: Point) -> Bool {
  line < east(at) and every span in spans {
    not line < east(span.start) < east(at) and not line < east(span.end) < east(at)
  }
}

// In the cut, the spans before `low` pass below the point, those up to `high` end there, and the
// rest pass above it.
spec fn splits_at(spans: [Span], cut: [Int], at: Point, low: Int, high: Int) -> Bool {
  0 <= low <= high <= cut.size and every j in 0..cut.size {
    spans.get(cut[j]) is some(span)
      and span.side_of(at) == (if j < low { 1 } else if j < high { 0 } else { -1 })
      and (span.end == at) == (low <= j < high)
  }
}

spec fn is_uncrossed_at(spans: [Span], cut: [Int], seam: Int) -> Bool {
  if not 0 < seam < cut.size { return true }
  spans.get(cut[seam - 1]) is some(below)
    and spans.get(cut[seam]) is some(above)
    and not spans_cross(below, above)
}

proof fn corner_is_next_stop(plan: Plan, order: [Size], spans: [Span], passed: Int) {
  require runs_east(plan, order), 0 <= passed < order.size
  require every span in spans {
    is_stop(plan, order, span.start) and is_stop(plan, order, span.end)
  }

  claim is_next_stop(spans, line_after(plan, order, passed), position(plan, order[passed]))
}

proof fn never_rises(numbers: [Int], count: Int) {
  require every j in 1..numbers.size { numbers[j - 1] >= numbers[j] }
  require 0 <= count <= numbers.size
  claim every j in 0..count {
    every i in 0..j { numbers[i] >= numbers[j] }
  }

  if count > 0 { never_rises(numbers, count - 1) }
}

// Going north through the cut, spans pass below the next corner, then through it, then above it.
proof fn cut_is_in_order(spans: [Span], cut: [Int], started: Int, line: Int, at: Point) {
  require is_cut(spans, cut, started, line), is_next_stop(spans, line, at)
  claim every j in 0..cut.size {
    every i in 0..j { spans[cut[i]].side_of(at) >= spans[cut[j]].side_of(at) }
  }

  sides = cut.map(i => spans[i].side_of(at))
  prove every j in 1..cut.size { sides[j - 1] >= sides[j] } by {
    order_is_kept(spans[cut[j - 1]], spans[cut[j]], at)
  }
}

proof fn ends_are_on_span(span: Span) {
  claim span.side_of(span.start) == 0 and span.side_of(span.end) == 0
}

// The spans that end at a corner were crossed by nothing, and no other span touches that corner.
proof fn corner_is_clear(
  spans: [Span],
  cut: [Int],
  started: Int,
  line: Int,
  at: Point,
  low: Int,
  high: Int,
) {
  require is_cut(spans, cut, started, line), is_next_stop(spans, line, at)
  require splits_at(spans, cut, at, low, high), is_uncrossed(spans, line)
  claim is_uncrossed(spans, east(at))
  claim every span in spans { not span.passes(at) }

  prove every i in 0..spans.size {
    every j in 0..spans.size {
      east(spans[i].end) > east(at) or not spans_cross(spans[i], spans[j])
    }
  } by {
    if line < east(spans[i].end) <= east(at) {
      ending_span_is_uncrossed(spans, cut, started, line, at, low, high, i, j)
    }
  }
}

proof fn ending_span_is_uncrossed(
  spans: [Span],
  cut: [Int],
  started: Int,
  line: Int,
  at: Point,
  low: Int,
  high: Int,
  ending: Int,
  other: Int,
) {
  require is_cut(spans, cut, started, line), is_next_stop(spans, line, at)
  require splits_at(spans, cut, at, low, high), is_uncrossed(spans, line)
  require 0 <= ending < spans.size, 0 <= other < spans.size, spans[ending].end == at
  claim not spans_cross(spans[ending], spans[other])

  (a, b) = (spans[ending], spans[other])
  if other >= started {
    no_crossing(a, b)
  } else if east(b.end) <= line {
    // That pair was settled when b ended.
    prove not spans_cross(b, a)
  } else if cut.find(ending) is some(i) and cut.find(other) is some(j) {
    gap_at_point(b, a, at)
    if i < j { no_crossing(a, b) } else if j < i { no_crossing(b, a) } else { ends_are_on_span(a) }
  }
}

// The cut after a corner, where `count` spans start.
spec fn is_next_cut(
  next: [Int],
  cut: [Int],
  low: Int,
  high: Int,
  started: Int,
  count: Int,
) -> Bool {
  0 <= low <= high <= cut.size
    and count >= 0
    and next.size == cut.size + low + count - high
    and every j in 0..next.size {
      next[j]
        == if j < low {
          cut[j]
        } else if j < low + count {
          started + j - low
        } else {
          cut[j - low - count + high]
        }
    }
}

spec fn is_fan(spans: [Span], first: Int, last: Int, at: Point) -> Bool {
  0 <= first <= last <= spans.size
    and (every i in first..last { spans[i].start == at })
    and (last == spans.size or spans[last].start != at)
}

proof fn open_spans_after_corner(
  spans: [Span],
  cut: [Int],
  started: Int,
  line: Int,
  at: Point,
  low: Int,
  high: Int,
  count: Int,
  next: [Int],
) {
  require are_by_start(spans),
    lists_open_spans(spans, cut, started, line),
    is_next_stop(spans, line, at)
  require splits_at(spans, cut, at, low, high), is_fan(spans, started, started + count, at)
  require is_next_cut(next, cut, low, high, started, count)
  claim lists_open_spans(spans, next, started + count, east(at))

  prove every i in 0..started + count { east(spans[i].end) <= east(at) or next.has(i) } by {
    if i >= started {
      prove next[low + i - started] == i
    } else if cut.find(i) is some(j) {
      // A span that goes on keeps its place, or shifts with those above the corner.
      prove low <= j < high or next[if j < low { j } else { j + low + count - high }] == i
    }
  }
}

proof fn cut_after_corner(
  spans: [Span],
  cut: [Int],
  started: Int,
  line: Int,
  at: Point,
  low: Int,
  high: Int,
  count: Int,
  next: [Int],
) {
  require are_in_order(spans), is_cut(spans, cut, started, line), is_next_stop(spans, line, at)
  require splits_at(spans, cut, at, low, high), is_fan(spans, started, started + count, at)
  require is_next_cut(next, cut, low, high, started, count)
  require is_uncrossed_at(spans, next, low), is_uncrossed_at(spans, next, low + count)
  claim is_cut(spans, next, started + count, east(at))

  open_spans_after_corner(spans, cut, started, line, at, low, high, count, next)
  prove every j in 0..next.size {
    spans[next[j]].side_of(at) == if j < low { 1 } else if j < low + count { 0 } else { -1 }
  }

  prove every j in 1..next.size { stays_below(spans[next[j - 1]], spans[next[j]]) } by {
    if j == low or j == low + count {
      apart_at(spans[next[j - 1]], spans[next[j]], at)
    } else if low < j < low + count {
      fan_out(spans[next[j - 1]], spans[next[j]])
    }
  }

  prove every j in 0..next.size {
    every i in 0..j {
      next[i] != next[j] and starts_below(spans[next[i]], spans[next[j]])
    }
  } by {
    if low <= i < low + count or low <= j < low + count {
      gap_at_point(spans[next[i]], spans[next[j]], at)
    }
  }
}
