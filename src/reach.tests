import random
import ./geometry { Point, max_coordinate }
import ./model
import ./survey
import ./village_helpers

test "a corner near another's side holds back itself and both ends of that side" {
  read = survey.parse("""
    corner a 0 0 fixed
    corner b 100 0
    corner c 50 -80
    corner d 50 0.2
    corner e 90 60
    corner f 10 60
    parcel south: a c b
    parcel north: d e f
    """)
  expect reaches(read.plan, [], 500) == [0, 500, 99, 99, 500, 500]
}

test "so does a monument that isn't in the plan" {
  read = survey.parse("""
    corner a 0 0
    corner b 100 0
    corner c 50 -80
    corner stone 50 0.2 fixed
    parcel south: a c b
    """)
  expect reaches(read.plan, read.unused_monuments, 500) == [99, 500, 99]
}

// Whether the corner is more than `gap` from the side, in exact integers.
fn is_farther(gap: Int, p: Point, a: Point, b: Point) -> Bool {
  (dx, dy) = (i128(b.x - a.x), i128(b.y - a.y))
  along = (p.x - a.x) * dx + (p.y - a.y) * dy
  if along <= 0 or along >= dx * dx + dy * dy {
    return not p.is_within(gap, a) and not p.is_within(gap, b)
  }

  aside = (p.x - a.x) * dy - (p.y - a.y) * dx
  aside * aside > (dx * dx + dy * dy) * gap * gap
}

fn keeps_every_gap(plan: Plan, reach: [Distance]) -> Bool {
  for side in plan.sides() {
    (from, to) = (plan.corners[side.from].at, plan.corners[side.to].at)
    for i, corner in plan.corners {
      longest = max(reach[i], max(reach[side.from], reach[side.to]))
      if i != side.from and i != side.to and not is_farther(2 * longest, corner.at, from, to) {
        return false
      }
    }
  }

  true
}

test "each reach is under half of every gap, and not needlessly short" (seed: u32, shift: u16) {
  read = if seed % 2 == 0 {
    village_helpers.tangle(20_000, seed)
  } else {
    village_helpers.fields(6, 900, seed)
  }

  plan = read.plan
  var reach = reaches(plan, [], shift)
  expect keeps_every_gap(plan, reach)

  corner = Int(seed) % reach.size
  if plan.corners[corner].is_fixed {
    expect reach[corner] == 0
  } else if reach[corner] != shift {
    reach[corner] += 2
    expect not keeps_every_gap(plan, reach)
  }
}

test "the layout stays sound wherever the corners go" (seed: u32) {
  span = [30, 20_000, max_coordinate / 2][seed % 3]
  plan = village_helpers.tangle(span, seed).plan
  reach = reaches(plan, [], span)
  var rng = random.new(seed), moved = copy plan
  for _ in 0..5 {
    for i, corner in plan.corners {
      angle = 6.3 * rng.float()
      dx = (F64(reach[i]) * angle.cos()).to_int() else panic("it's small")
      dy = (F64(reach[i]) * angle.sin()).to_int() else panic("it's small")
      moved.corners[i].at = Point { x: corner.at.x + dx, y: corner.at.y + dy }
    }

    expect model.is_sound(moved)
  }
}
