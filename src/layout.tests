import random
import ./model
import ./survey
import ./village_helpers

// Corner xy is at (x, y), for x and y from 0 to 5.
fn lattice() -> Text {
  var text = ""
  for x in 0..6 {
    for y in 0..6 { text.add("corner {x}{y} {x} {y}\n") }
  }

  text
}

fn fault_in(lines: Str) -> Text? {
  read = survey.parse(lattice() + lines)
  fault = find_fault(read.plan)
  expect (fault is none) == model.is_sound(read.plan)
  fault?.describe(read.plan, read.corner_names)
}

test "neighbors, islands and filled holes are sound" {
  expect fault_in("parcel a: 00 10 11 01\nparcel b: 10 20 21 11\nparcel c: 21 32 22") is none
  expect fault_in("parcel a: 00 50 55 05\nhole 11 41 44 14\nparcel b: 22 32 23") is none
  expect fault_in("parcel a: 00 50 55 05\nhole 00 21 12\nparcel b: 00 21 12") is none
}

test "each kind of fault is described" {
  expect fault_in("corner x 1 0\nparcel a: 00 10 01\nparcel b: x 20 21")
    == "corners 10 and x are in the same place"
  expect fault_in("parcel a: 00 10 12\nparcel b: 11 20 22")
    == "corner 11 lies on side 10-12 of parcel a, so list it there too"
  expect fault_in("parcel a: 00 40 01 21")
    == "side 21-00 of parcel a crosses side 40-01 of parcel a"
  expect fault_in("parcel a: 00 50 05\nparcel b: 11 21 12")
    == "parcels a and b overlap near corner 11"
  expect fault_in("parcel a: 00 10 01\nparcel b: 00 10 01")
    == "parcels a and b overlap near corner 00"
  expect fault_in("parcel a: 00 30 03\nhole 44 54 45")
    == "near corner 44, a hole in parcel a isn't surrounded by that parcel"
}

// On so small a lattice, shared corners, upright sides and corners in line are common. Each plan
// grows by the rings that keep it sound, so that later faults are found among many good sides.
test "the sweep agrees with trying every pair" (seed: u32) {
  var rng = random.new(seed), text = lattice()
  for attempt in 0..40 {
    (x, y, size) = (rng.below(4), rng.below(4), 3 + rng.below(4))
    names = List.filled_by(3 + rng.below(2), _ => {
      "{(x + rng.below(size)) % 6}{(y + rng.below(size)) % 6}"
    })

    start = if rng.below(4) == 0 { "hole" } else { "parcel {attempt}:" }
    longer = "{text}{start} {names.join(" ")}\n"
    read = survey.parse(longer) catch survey.Mistake(_) { continue }
    is_sound = model.is_sound(read.plan)
    expect (find_fault(read.plan) is none) == is_sound
    if is_sound { text = longer }
  }
}

test "a monument is found in a parcel, in a hole, on an island or outside" {
  plan =
    survey.parse(lattice() + "parcel a: 00 50 55 05\nhole 11 41 44 14\nparcel b: 22 32 23").plan
  monuments = [(500, 500), (1500, 1500), (2100, 2100), (5001, 0)].map(((x, y)) => Monument {
    name: "",
    at: Point { x, y },
  })

  expect locate(plan, monuments[..]) == [0, none, 1, none]
}

test "a fault gives a monument itself, and a corner by its index in the plan" {
  plan = survey.parse(lattice() + "parcel a: 00 50 05").plan
  (free, twin, at_corner, on_side) = (
    Monument { name: "free", at: Point { x: 1000, y: 1000 } },
    Monument { name: "twin", at: Point { x: 1000, y: 1000 } },
    Monument { name: "at corner", at: Point { x: 0, y: 5000 } },
    Monument { name: "on side", at: Point { x: 2000, y: 0 } },
  )
  (second, expected) = each(
    (twin, Fault.same_position(:monument(free), :monument(twin))),
    (at_corner, Fault.same_position(:corner(2), :monument(at_corner))),
    (on_side, Fault.on_side(:monument(on_side), Side { from: 0, to: 1, parcel: 0 })),
  )
  expect locate(plan, [free, second]) fails Fault(fault) and fault == expected
}

// On so small a tangle, many of the points are in line with a corner.
test "locating every free point agrees with trying every side" (seed: u32) {
  plan = village_helpers.tangle(12, seed).plan
  points = List.filled_by(14 * 14, i => Point { x: i / 14 - 7, y: i % 14 - 7 })
  free = points.filter(point => not model.is_on_boundary(plan, point))
  for i, owner in locate(plan, free.map(at => Monument { name: "", at })) {
    names: List<Text> = if owner is some(parcel) { [plan.parcels[parcel].name] } else { [] }
    expect names == model.parcels_at(plan, free[i])
  }
}
