// A definition that every plan met would be proved of any code. So these show that they rule out
// what they should, on plans that can be drawn by hand.
part of soundness

// Parcel 0 is the triangle (0, 0), (8, 0), (0, 8), and parcel 1 is the triangle abc.
spec fn two_triangles(a: Point, b: Point, c: Point) -> Plan {
  Plan {
    corners: [
      Corner { at: Point { x: 0, y: 0 } },
      Corner { at: Point { x: 8, y: 0 } },
      Corner { at: Point { x: 0, y: 8 } },
      Corner { at: a },
      Corner { at: b },
      Corner { at: c },
    ],
    parcels: [Parcel { name: "a", rings: [[0, 1, 2]] }, Parcel { name: "b", rings: [[3, 4, 5]] }],
  }
}

proof fn sides_of_two_triangles(a: Point, b: Point, c: Point) {
  claim all_sides(two_triangles(a, b, c)) == [
    Side { from: 0, to: 1, parcel: 0 },
    Side { from: 1, to: 2, parcel: 0 },
    Side { from: 2, to: 0, parcel: 0 },
    Side { from: 3, to: 4, parcel: 1 },
    Side { from: 4, to: 5, parcel: 1 },
    Side { from: 5, to: 3, parcel: 1 },
  ]
}

// No whole millimeter is inside the small triangle, and no boundaries meet.
pub proof fn a_parcel_inside_another_overlaps_it() {
  spec plan = two_triangles(Point { x: 1, y: 1 }, Point { x: 2, y: 1 }, Point { x: 1, y: 2 })
  claim not has_no_overlap(plan)

  spot = Spot { x: 4, y: 4, parts: 3 }
  prove winding_number(plan, 0, spot) == 1 and winding_number(plan, 1, spot) == 1
}

pub proof fn a_corner_on_a_side_is_a_meeting() {
  spec plan = two_triangles(Point { x: 4, y: 4 }, Point { x: 9, y: 4 }, Point { x: 4, y: 9 })
  claim touch(plan, 0, 1) and not meets_only_at_corners(plan)

  sides_of_two_triangles(Point { x: 4, y: 4 }, Point { x: 9, y: 4 }, Point { x: 4, y: 9 })
  prove touch_at(plan, all_sides(plan)[1], all_sides(plan)[3], Places {
    first: 1,
    second: 0,
    whole: 2,
  })
}
