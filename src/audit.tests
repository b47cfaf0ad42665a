import ./geometry { Coordinate, Point }
import ./survey { parse }

// Two fields of 100 m2 each, and a hut 0.2 m east of them.
const hamlet = """
  corner a 0 0 fixed
  corner b 10 0
  corner c 10 10
  corner d 0 10
  corner e 20 0
  corner f 20 10
  corner g 20.2 4
  corner h 22 4
  corner i 22 6
  corner stone 9.95 8 fixed
  corner post 5 10.02 fixed
  parcel west: a b c d
  parcel east: b e f c
  allow 2m2
  parcel hut: g h i
  allow 100%
  """

const limits = Limits { tolerance: :percent(1), max_shift: 500 }

fn audit_after_moving(name: Str, x: Coordinate, y: Coordinate) -> List<Account> {
  survey = parse(hamlet)
  var plan = copy survey.plan
  index = survey.corner_names.find_where(each => each == name) else panic("no such corner")
  plan.corners[index].at = Point { x, y }
  audit(survey, limits, plan)
}

test "a parcel may use all of its allowance, and no more" {
  m2 = 2_000_000
  expect audit_after_moving("b", 10_200, 0)[..2] == [
    Account { surveyed: 100 * m2, decoded: 101 * m2, allowed_error: m2 },
    Account { surveyed: 100 * m2, decoded: 99 * m2, allowed_error: 2 * m2 },
  ]
  expect audit_after_moving("b", each(10_201, 9_799), 0) fails :area_changed(0)
  expect audit_after_moving("e", 19_600, 0).size == 3
  expect audit_after_moving("e", 19_599, 0) fails :area_changed(1)
}

test "a monument can't move at all, and other corners can't move too far" {
  expect audit_after_moving("a", 0, 1) fails :corner_moved(0)
  expect audit_after_moving("i", 22_300, 6_400).size == 3
  expect audit_after_moving("i", 22_300, 6_401) fails :corner_moved(8)
}

test "a parcel can't gain a neighbor, or cross one" {
  expect audit_after_moving("g", 20_001, 4_000).size == 3
  expect audit_after_moving("g", 20_000, 4_000) fails :unsound(:on_side(_, _))
  expect audit_after_moving("g", 19_999, 4_000) fails :unsound(:crossing(_, _))
}

test "a boundary can't reach or pass a monument that no parcel lists" {
  expect audit_after_moving("c", 9_938, 10_000).size == 3
  expect audit_after_moving("c", 9_937, 10_000) fails :monument_on_other_land
  expect audit_after_moving("d", 0, 10_039).size == 3
  expect audit_after_moving("d", 0, each(10_040, 10_041)) fails :monument_on_other_land
}

test "a parcel can't be lost or renamed" {
  survey = parse(hamlet)
  var plan = copy survey.plan
  if each(true, false) { _ = plan.parcels.pop() } else { plan.parcels[0].name = "vest" }
  expect audit(survey, limits, plan) fails :parcels_changed
}
