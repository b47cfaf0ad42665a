import random
import ./geometry { Coordinate, Distance, Meters, Point, max_coordinate }
import ./grid { level_of }
import ./model
import ./plan { Plan }
import ./survey { parse }
import ./tolerance { Tolerance }
import ./viewer
import ./village_helpers

// Checks the saved map and the rounded one by the slow model, and returns the rounded plan. So the
// search is tested even on a survey whose exact map is saved.
fn pack_and_check(survey: Survey, tolerance: Tolerance, max_shift: Distance) -> Plan {
  limits = Limits { tolerance, max_shift }
  map = pack(survey, limits)
  expect map.accounts == check_map(survey, limits, map.bytes)

  rounded = packed.encode(round(survey, limits))
  if rounded != map.bytes { _ = check_map(survey, limits, rounded) }
  viewer.read(rounded)
}

// Checks every promise, and returns the accounts that this map should have.
fn check_map(survey: Survey, limits: Limits, bytes: [u8]) -> List<Account> {
  decoded = viewer.read(bytes)
  expect decoded == packed.decode(bytes)
  expect decoded.parcels == survey.plan.parcels and model.is_sound(decoded)

  for i, corner in survey.plan.corners {
    moved = decoded.corners[i]
    (dx, dy) = (i128(moved.at.x - corner.at.x), i128(moved.at.y - corner.at.y))
    expect dx * dx + dy * dy <= i128(limits.max_shift) * limits.max_shift
    if corner.is_fixed { expect moved == corner }
  }

  for monument in survey.unused_monuments {
    expect not model.is_on_boundary(decoded, monument.at)
    expect model.parcels_at(decoded, monument.at) == model.parcels_at(survey.plan, monument.at)
  }

  List.filled_by(decoded.parcels.size, i => {
    (before, after) = (model.area(survey.plan, i), model.area(decoded, i))
    allowed_error = match survey.tolerances[i] else limits.tolerance {
      :percent(share) => before * share.units / 100_000_000
      :square_meters(limit) => 2 * i128(limit.units)
    }

    expect (after - before).abs() <= allowed_error
    Account { surveyed: before, decoded: after, allowed_error }
  })
}

fn mean_level(plan: Plan) -> F64 {
  levels = plan.corners.filter(corner => not corner.is_fixed).map(corner => level_of(corner.at))
  F64(levels.sum(level => min(level, 9))) / F64(levels.size)
}

const tolerances: List<Tolerance> = [
  :percent(0),
  :percent(0.000001),
  :percent(0.01),
  :percent(1),
  :percent(100),
  :square_meters(0.01),
]

test "every tangle gets a map that keeps the promises" (seed: u32, choice: u8, shift: Distance) {
  survey = village_helpers.tangle([30, 5000, 300_000, 2 * max_coordinate][seed % 4], seed)
  for max_shift in [shift, 500] {
    _ = pack_and_check(survey, tolerances[Int(choice) % tolerances.size], max_shift)
  }
}

test "so do fields, at any tolerance" (seed: u32, tolerance: Tolerance, shift: u16) {
  _ = pack_and_check(
    village_helpers.fields(4, [10, 1000, 50_000][seed % 3], seed),
    tolerance,
    shift,
  )
}

// On so small a tangle, a spare corner often lands on a corner or a side.
test "a corner that no parcel lists is refused just if it's a monument on a boundary" (seed: u32) {
  plan = village_helpers.tangle(12, seed).plan
  var rng = random.new(seed)
  for _ in 0..20 {
    at = Point { x: rng.below(14) - 7, y: rng.below(14) - 7 }
    mark = if rng.below(4) > 0 { "fixed" } else { "" }
    spare = "corner spare {Meters.units(at.x)} {Meters.units(at.y)} {mark}\n"
    read = parse(spare + survey.format(plan))
    if mark == "fixed" and model.is_on_boundary(plan, at) {
      expect pack(read, Limits { tolerance: :percent(1), max_shift: 500 }) fails layout.Fault(_)
    } else {
      expect pack_and_check(read, :percent(1), 500).parcels == plan.parcels
    }
  }
}

// Returns lines for corners that no parcel lists. Each is from a millimeter to a meter away from
// some corner or side.
fn spare_corners(plan: Plan, mark: Str, seed: Int) -> Text {
  var rng = random.new(seed), places = Set<Point>(), text = ""
  sides = plan.sides()
  for i in 0..1 + rng.below(12) {
    side = sides[rng.below(sides.size)]
    (from, to) = (plan.corners[side.from].at, plan.corners[side.to].at)
    (sevenths, gap) = (rng.below(7), 1 << rng.below(11))
    x = Coordinate.of(from.x + (to.x - from.x) * sevenths / 7 + rng.below(2 * gap + 1) - gap)
      else continue
    y = Coordinate.of(from.y + (to.y - from.y) * sevenths / 7 + rng.below(2 * gap + 1) - gap)
      else continue
    if not model.is_on_boundary(plan, Point { x, y }) and places.add(Point { x, y }) {
      text.add("corner spare{i} {Meters.units(x)} {Meters.units(y)} {mark}\n")
    }
  }

  text
}

test "a monument stays on its own land, however near a boundary it stands" (seed: u32) {
  span = [30, 5000, 300_000, 2 * max_coordinate][seed % 4]
  for plan in [
    village_helpers.tangle(span, seed).plan,
    village_helpers.fields(3, 50_000, seed).plan,
  ] {
    read = parse(spare_corners(plan, "fixed", seed) + survey.format(plan))
    for max_shift in [500, 20_000] { _ = pack_and_check(read, :percent(100), max_shift) }
  }
}

test "unused corners that aren't monuments restrict nothing" (seed: u32) {
  village = village_helpers.fields(3, 50_000, seed)
  read = parse(spare_corners(village.plan, "", seed) + survey.format(village.plan))
  limits = Limits { tolerance: :percent(1), max_shift: 500 }
  expect pack(read, limits) == pack(village, limits)
}

test "a monument only holds back the ends of the side that it's near" {
  village = village_helpers.fields(6, 50_000, 1)
  (from, to) = (village.plan.corners[1].at, village.plan.corners[2].at)
  (x, y) = (Meters.units((from.x + to.x) / 2 + 2), Meters.units((from.y + to.y) / 2))
  read = parse("corner stone {x} {y} fixed\n" + survey.format(village.plan))
  for i, corner in pack_and_check(read, :percent(10), 500).corners {
    expect corner.is_fixed or (level_of(corner.at) >= 9) == (i != 1 and i != 2)
  }
}

test "a thinned map keeps the promises made to the whole survey" (seed: u32, choice: u8) {
  plan = village_helpers.pegged([6, 12, 5000, 300_000, max_coordinate / 3][seed % 5], seed).plan
  spares = spare_corners(plan, "fixed", seed)
  surveyed = parse(spares + survey.format(plan))
  without_pegs = parse(spares + survey.format(model.strike_pegs(plan)))
  tolerance = tolerances[Int(choice) % tolerances.size]
  for max_shift in [0, 500, 20_000] {
    limits = Limits { tolerance, max_shift }
    map = pack_thinned(surveyed, limits)
    expect map == pack(without_pegs, limits)
    expect map.accounts == check_map(without_pegs, limits, map.bytes)
    expect map.accounts.map(row => (row.surveyed, row.allowed_error))
      == pack(surveyed, limits).accounts.map(row => (row.surveyed, row.allowed_error))

    decoded = viewer.read(map.bytes)
    expect model.neighbors(decoded) == model.neighbors(plan)
    expect decoded.corners.filter(corner => corner.is_fixed)
      == plan.corners.filter(corner => corner.is_fixed)
    for monument in surveyed.unused_monuments {
      expect model.parcels_at(decoded, monument.at) == model.parcels_at(plan, monument.at)
    }
  }
}

// Returns size by size plots that are laid out in whole meters.
fn block(size: Int, width: Int, depth: Int) -> Survey {
  var text = ""
  for x in 0..=size {
    for y in 0..=size {
      text.add("corner {x},{y} {x * width} {y * depth}\n")
      if x > 0 and y > 0 {
        text.add("parcel {x}/{y}: {x - 1},{y - 1} {x},{y - 1} {x},{y} {x - 1},{y}\n")
      }
    }
  }

  parse(text)
}

test "the rounded map is saved just if it's smaller than the exact one" (seed: u32, shift: u16) {
  var rng = random.new(seed)
  plots = block(1 + rng.below(5), 1 + rng.below(40), 1 + rng.below(40))
  for survey in [plots, village_helpers.tangle([30, 5000][seed % 2], seed)] {
    exact = pack(survey, Limits { tolerance: :percent(0), max_shift: 0 }).bytes
    expect viewer.read(exact) == survey.plan
    for max_shift in [shift, 500] {
      limits = Limits { tolerance: tolerances[rng.below(tolerances.size)], max_shift }
      rounded = packed.encode(round(survey, limits))
      expect pack(survey, limits).bytes == if rounded.size < exact.size { rounded } else { exact }
    }
  }
}

test "a block of 24 m by 16 m plots is saved exactly" {
  survey = block(40, 24, 16)
  map = pack(survey, Limits { tolerance: :percent(0.1), max_shift: 500 })
  expect viewer.read(map.bytes) == survey.plan
  area = 2 * 24_000 * 16_000
  expect map.accounts
    == List.filled(1600, Account { surveyed: area, decoded: area, allowed_error: area / 1000 })
}

test "the largest parcel stays in range" {
  corners = "corner a -1000000000 -1000000000\ncorner b 1000000000 -1000000000\n"
    + "corner c 1000000000 1000000000\ncorner d -1000000000 1000000000\n"
  survey = parse("{corners}parcel world: a b c d")
  for tolerance in tolerances { _ = pack_and_check(survey, tolerance, max_coordinate) }
}

test "corners that are chosen together can use a grid on which the nearest points fail" {
  survey = village_helpers.fields(12, 50_000, 1)
  var nearest = copy survey.plan
  for edit corner in nearest.corners {
    if corner.is_fixed { continue }
    corner.at = Point { x: ((corner.at.x + 64) >> 7) * 128, y: ((corner.at.y + 64) >> 7) * 128 }
  }

  limits = Limits { tolerance: :percent(0.1), max_shift: 500 }
  expect audit.audit(survey, limits, nearest) fails :area_changed(_)
  expect mean_level(pack_and_check(survey, limits.tolerance, limits.max_shift)) > 7.0
}

test "one parcel that allows no error doesn't make the whole map fine" {
  var survey = village_helpers.fields(12, 50_000, 2)
  survey.tolerances[70] = :percent(0)
  decoded = pack_and_check(survey, :percent(0.1), 500)
  expect model.area(decoded, 70) == model.area(survey.plan, 70)
  expect mean_level(decoded) > 6.8
}

test "errors are evened out even when the nearest points would do" {
  // The nearest points make this 10.24 m square, which is 4.4 m2 too much.
  corners = "corner a 0 0\ncorner b 10 0\ncorner c 10 10.05\ncorner d 0 10.05\n"
  survey = parse("{corners}parcel yard: a b c d")
  decoded = pack_and_check(survey, :percent(10), 500)
  expect mean_level(decoded) == 9.0
  expect (model.area(decoded, 0) - model.area(survey.plan, 0)).abs() < 2_000_000
}

test "a corner that was held back returns to a coarse grid if it can" {
  // Corner c can slide along the top without changing the area at all.
  survey = parse("corner a 0 0\ncorner b 10.24 0\ncorner c 5.001 10.24\nparcel yard: a b c")
  expect pack_and_check(survey, :percent(0), 500).corners[2].at == Point { x: 4608, y: 10_240 }
}

test "a move whose error is too small for floats to see is taken back" {
  // Moving c to the origin changes the area by half a square millimeter. That's the difference of
  // two products near 10^17.
  corners = "corner a -500000000 -900000000 fixed\ncorner b 500010000.001 100000000.001 fixed\n"
  survey = parse("{corners}corner c -100.001 -100\nparcel continent: a b c")
  expect pack_and_check(survey, :percent(0), 200_000) == survey.plan
}
