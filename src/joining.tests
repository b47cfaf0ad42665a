import ./joining_model { drawing, scribble }

fn outlines(plan: Plan) -> List<Ring> { plan.parcels.map(parcel => copy parcel.rings[0]) }

test "a position becomes the nearest corner within the snap, or the first of two" {
  (x, y, corner) = each((-6, 8, 0), (8, 0, 0), (9, 0, 1), (26, 0, 1), (-6, 9, 2), (27, 0, 2))
  expect outlines(join(drawing([[(0, 0)], [(16, 0)], [(x, y)]]), 10)) == [[0], [1], [corner]]
}

test "monuments come first, and only those in one place are merged" {
  joined = join(drawing([[(3, 0), (900, 0), (0, 900)]], [(0, 0), (1, 0), (0, 0)]), 10)
  expect joined.corners.map(corner => (corner.at.x, corner.is_fixed))
    == [(0, true), (1, true), (900, false), (0, false)]
  expect outlines(joined) == [[1, 2, 3]]
}

test "repeats in a row count once, including a ring's last and first" {
  ring: List<(Int, Int)> = [(0, 0), (1, 1), (900, 0), (900, 0), (0, 900), (0, 2), (2, 0)]
  expect outlines(join(drawing([ring]), 10)) == [[0, 1, 2]]
}

test "joining agrees with the slow model" (seed: u32) {
  (spacing, jitter, snap) = each(
    (1, 0, 0),
    (2, 1, 1),
    (20, 6, 5),
    (5000, 15, 10),
    (3000, 1500, 1000),
    (499_999_000_000, 900, 1000),
  )
  drawn = scribble(spacing, jitter, seed)
  expect join(drawn, snap) == joining_model.join(drawn, snap)
}
