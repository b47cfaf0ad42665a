// Why leaving out pegs changes no parcel's shape or area.
//
// An area, a winding number and whether a boundary touches a spot are all sums over the sides. In
// each sum, the two sides at a peg add up to the one that replaces them.
part of thinning

spec type Measure = area | winding(Spot) | contact(Spot)

spec fn Measure.of(self, a: Point, b: Point) -> Int {
  opaque
  match self {
    :area => a.x * b.y - b.x * a.y
    :winding(spot) => Int(runs_east_under(a, b, spot)) - Int(runs_east_under(b, a, spot))
    :contact(spot) => spot.contact(a, b)
  }
}

spec fn Measure.is_valid(self) -> Bool {
  match self {
    :area => true
    :winding(spot) | :contact(spot) => spot.parts > 0
  }
}

proof fn sides_add_up(measure: Measure, a: Point, peg: Point, b: Point) {
  require is_between(peg, a, b), measure.is_valid()
  claim measure.of(a, peg) + measure.of(peg, b) == measure.of(a, b)

  if measure is :winding(spot) | :contact(spot) { parts_are_in_line(spot, a, peg, b) }
  prove measure.of(a, peg) + measure.of(peg, b) == measure.of(a, b) by {
    unfold measure.of(a, peg)
    unfold measure.of(peg, b)
  }
}

// A spot is on the same side of both parts as of the whole.
proof fn parts_are_in_line(spot: Spot, a: Point, peg: Point, b: Point) {
  require is_between(peg, a, b)
  claim (spot.left_of(a, peg) > 0) == (spot.left_of(a, b) > 0)
  claim (spot.left_of(a, peg) < 0) == (spot.left_of(a, b) < 0)
  claim (spot.left_of(peg, b) > 0) == (spot.left_of(a, b) > 0)
  claim (spot.left_of(peg, b) < 0) == (spot.left_of(a, b) < 0)

  prove spot.left_of(a, peg) * (east(b) - east(a)) - spot.left_of(a, b) * (east(peg) - east(a))
    == triangle_area(a, b, peg) * (east(a) * spot.parts - spot.east())
  prove spot.left_of(a, peg) + spot.left_of(peg, b) - spot.left_of(a, b)
    == -triangle_area(a, b, peg) * spot.parts
}

// The sum along a path, which isn't closed.
spec fn along(plan: Plan, path: [Size], measure: Measure) -> Int {
  if path.size < 2 { return 0 }
  along(plan, path[..path.size - 1], measure)
    + measure.of(position(plan, path[path.size - 2]), position(plan, path[path.size - 1]))
}

spec fn around(plan: Plan, ring: [Size], measure: Measure) -> Int {
  if ring.size == 0 { return 0 }
  along(plan, ring, measure)
    + measure.of(position(plan, ring[ring.size - 1]), position(plan, ring[0]))
}

proof fn paths_join(plan: Plan, first: [Size], second: [Size], measure: Measure) {
  require first.size > 0, second.size > 0
  claim along(plan, first + second, measure)
    == along(plan, first, measure)
      + measure.of(position(plan, first[first.size - 1]), position(plan, second[0]))
      + along(plan, second, measure)

  if second.size > 1 { paths_join(plan, first, second[..second.size - 1], measure) }
}

proof fn one_peg_goes(plan: Plan, ring: [Size], at: Int, measure: Measure) {
  require 0 <= at < ring.size, is_straight_at(plan, ring, at), measure.is_valid()
  claim around(plan, ring.without(at), measure) == around(plan, ring, measure)

  (head, tail) = (ring[..at], ring[at + 1..])
  previous = ring[index_before(ring, at)]
  next = ring[index_after(ring, at)]
  sides_add_up(measure, position(plan, previous), position(plan, ring[at]), position(plan, next))
  if tail.size > 0 {
    paths_join(plan, ring[..at + 1], tail, measure)
    if at > 0 { paths_join(plan, head, tail, measure) }
  }
}

proof fn stays_between(a: Point, b: Point, c: Point, d: Point) {
  require is_between(b, a, c), is_between(c, b, d)
  claim is_between(b, a, d) and is_between(c, a, d)

  parts_are_in_line(spot_at(d), a, b, c)
}

// A ring that runs straight at a corner still does when the peg beside it has gone.
proof fn stays_straight(plan: Plan, ring: [Size], at: Int, i: Int) {
  require 0 <= at < ring.size, is_straight_at(plan, ring, at), 0 <= i < ring.size - 1
  require is_straight_at(plan, ring, if i < at { i } else { i + 1 })
  claim is_straight_at(plan, ring.without(at), i)

  was = if i < at { i } else { i + 1 }
  if was == index_after(ring, at) {
    stays_between(
      position(plan, ring[index_before(ring, at)]),
      position(plan, ring[at]),
      position(plan, ring[was]),
      position(plan, ring[index_after(ring, was)]),
    )
  } else if was == index_before(ring, at) {
    stays_between(
      position(plan, ring[index_before(ring, was)]),
      position(plan, ring[was]),
      position(plan, ring[at]),
      position(plan, ring[index_after(ring, at)]),
    )
  }
}

// The pegs go one at a time, which avoids any question of where the ring starts.
proof fn all_pegs_go(plan: Plan, ring: [Size], stays: fn(Size) -> Bool, measure: Measure) {
  require measure.is_valid()
  require every i in 0..ring.size { stays(ring[i]) or is_straight_at(plan, ring, i) }
  claim around(plan, ring.filter(stays), measure) == around(plan, ring, measure)
  decreases ring.size

  if ring.find_where(corner => not stays(corner)) is some(at) {
    shorter = ring.without(at)
    prove every i in 0..shorter.size { stays(shorter[i]) or is_straight_at(plan, shorter, i) } by {
      if not stays(shorter[i]) { stays_straight(plan, ring, at, i) }
    }

    one_peg_goes(plan, ring, at, measure)
    all_pegs_go(plan, shorter, stays, measure)
    prove shorter.filter(stays) == ring.filter(stays)
  } else {
    filter_all(ring, stays)
  }
}

proof fn same_corners_same_sum(
  before: Plan,
  ring: [Size],
  after: Plan,
  same: [Size],
  measure: Measure,
) {
  require corners_of(before, ring) == corners_of(after, same)
  claim along(before, ring, measure) == along(after, same, measure)
  claim around(before, ring, measure) == around(after, same, measure)

  if ring.size > 0 {
    same_corners_same_sum(before, ring[..ring.size - 1], after, same[..same.size - 1], measure)
  }
}

proof fn ring_keeps_its_sum(before: Plan, after: Plan, i: Int, j: Int, measure: Measure) {
  require lacks_just_the_pegs(before, after), measure.is_valid()
  require 0 <= i < before.parcels.size, 0 <= j < before.parcels[i].rings.size
  claim around(after, after.parcels[i].rings[j], measure)
    == around(before, before.parcels[i].rings[j], measure)

  ring = before.parcels[i].rings[j]
  all_pegs_go(before, ring, corner => not is_peg(before, corner), measure)
  kept = ring.filter(corner => not is_peg(before, corner))
  same_corners_same_sum(before, kept, after, after.parcels[i].rings[j], measure)
}

spec fn parcel_sum(plan: Plan, parcel: Int, measure: Measure) -> Int {
  if not 0 <= parcel < plan.parcels.size { return 0 }
  plan.parcels[parcel].rings.sum(ring => around(plan, ring, measure))
}

proof fn parcel_keeps_its_sum(before: Plan, after: Plan, parcel: Int, measure: Measure) {
  require lacks_just_the_pegs(before, after), measure.is_valid()
  claim parcel_sum(after, parcel, measure) == parcel_sum(before, parcel, measure)

  if 0 <= parcel < before.parcels.size {
    (rings, thinned) = (before.parcels[parcel].rings, after.parcels[parcel].rings)
    prove every j in 0..rings.size {
      around(after, thinned[j], measure) == around(before, rings[j], measure)
    } by {
      ring_keeps_its_sum(before, after, parcel, j, measure)
    }
  }
}

// The rest shows that the definitions of area and shape are such sums.
proof fn shoelace_is_a_sum(plan: Plan, ring: [Size], count: Int) {
  require every corner in ring { corner < plan.corners.size }
  require 0 < count <= ring.size
  claim shoelace(plan.corners, ring, count)
    == along(plan, ring[..count], :area)
      + Measure.area.of(position(plan, ring[count - 1]), position(plan, ring[count % ring.size]))

  if count > 1 { shoelace_is_a_sum(plan, ring, count - 1) }
}

proof fn area_is_a_sum(plan: Plan, parcel: Int) {
  require 0 <= parcel < plan.parcels.size, lists_real_corners(plan)
  claim true_area(plan.corners, plan.parcels[parcel]) == parcel_sum(plan, parcel, :area)

  prove every ring in plan.parcels[parcel].rings {
    shoelace(plan.corners, ring, ring.size) == around(plan, ring, :area)
  } by {
    if ring.size > 0 { shoelace_is_a_sum(plan, ring, ring.size) }
  }
}

spec fn lists_real_corners(plan: Plan) -> Bool {
  every parcel in plan.parcels {
    every ring in parcel.rings {
      every corner in ring { corner < plan.corners.size }
    }
  }
}

spec fn term(plan: Plan, side: Side, parcel: Size, measure: Measure) -> Int {
  if side.parcel != parcel { return 0 }
  measure.of(position(plan, side.from), position(plan, side.to))
}

proof fn ring_is_a_sum(
  plan: Plan,
  ring: [Size],
  owner: Size,
  parcel: Size,
  measure: Measure,
  count: Int,
) {
  require 0 < count <= ring.size
  claim ring_sides(ring, owner)[..count].sum(side => term(plan, side, parcel, measure))
    == if owner != parcel {
      0
    } else {
      along(plan, ring[..count], measure)
        + measure.of(position(plan, ring[count - 1]), position(plan, ring[count % ring.size]))
    }

  if count > 1 { ring_is_a_sum(plan, ring, owner, parcel, measure, count - 1) }
}

proof fn rings_are_a_sum(plan: Plan, rings: [Ring], owner: Size, parcel: Size, measure: Measure) {
  claim rings
      .flat_map(ring => ring_sides(ring, owner))
      .sum(side => term(plan, side, parcel, measure))
    == if owner != parcel { 0 } else { rings.sum(ring => around(plan, ring, measure)) }
  decreases rings.size

  if rings.last() is some(ring) {
    rings_are_a_sum(plan, rings[..rings.size - 1], owner, parcel, measure)
    if ring.size > 0 { ring_is_a_sum(plan, ring, owner, parcel, measure, ring.size) }
  }
}

proof fn sides_are_a_sum(plan: Plan, count: Int, parcel: Size, measure: Measure) {
  require 0 <= count <= min(plan.parcels.size, 1 << 56)
  claim sides_before(plan.parcels, count).sum(side => term(plan, side, parcel, measure))
    == if parcel < count { parcel_sum(plan, parcel, measure) } else { 0 }

  if count > 0 {
    sides_are_a_sum(plan, count - 1, parcel, measure)
    rings_are_a_sum(plan, plan.parcels[count - 1].rings, count - 1, parcel, measure)
  }
}

proof fn sides_keep_their_sum(before: Plan, after: Plan, parcel: Size, measure: Measure) {
  require lacks_just_the_pegs(before, after), measure.is_valid()
  claim all_sides(after).sum(side => term(after, side, parcel, measure))
    == all_sides(before).sum(side => term(before, side, parcel, measure))

  parcel_keeps_its_sum(before, after, parcel, measure)
  if before.parcels.size <= 1 << 56 {
    sides_are_a_sum(before, before.parcels.size, parcel, measure)
    sides_are_a_sum(after, after.parcels.size, parcel, measure)
  }
}

proof fn areas_are_kept(before: Plan, after: Plan) {
  require lacks_just_the_pegs(before, after), lists_real_corners(before), lists_real_corners(after)
  claim have_same_areas(before, after)

  prove every i in 0..before.parcels.size {
    true_area(after.corners, after.parcels[i]) == true_area(before.corners, before.parcels[i])
  } by {
    // Both areas are sums of this kind, and the sums are equal.
    area_is_a_sum(before, i)
    area_is_a_sum(after, i)
    parcel_keeps_its_sum(before, after, i, :area)
  }
}

proof fn shapes_are_kept(before: Plan, after: Plan) {
  require lacks_just_the_pegs(before, after)
  claim have_same_shapes(before, after)

  prove every parcel: Size {
    every spot: Spot {
      if spot.parts > 0 {
        winding_number(after, parcel, spot) == winding_number(before, parcel, spot)
          and is_boundary_of(after, parcel, spot) == is_boundary_of(before, parcel, spot)
      }
    }
  } by {
    shape_is_kept(before, after, parcel, spot)
  }
}

proof fn shape_is_kept(before: Plan, after: Plan, parcel: Size, spot: Spot) {
  require lacks_just_the_pegs(before, after), spot.parts > 0
  claim winding_number(after, parcel, spot) == winding_number(before, parcel, spot)
  claim is_boundary_of(after, parcel, spot) == is_boundary_of(before, parcel, spot)

  sides_keep_their_sum(before, after, parcel, :winding(spot))
  sides_keep_their_sum(before, after, parcel, :contact(spot))
  sums_give_the_shape(before, parcel, spot)
  sums_give_the_shape(after, parcel, spot)
}

proof fn sums_give_the_shape(plan: Plan, parcel: Size, spot: Spot) {
  claim winding_number(plan, parcel, spot)
    == all_sides(plan).sum(side => term(plan, side, parcel, :winding(spot)))
  claim is_boundary_of(plan, parcel, spot)
    == (all_sides(plan).sum(side => term(plan, side, parcel, :contact(spot))) > 0)
}
