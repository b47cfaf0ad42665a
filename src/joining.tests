import ./joining_model { drawing, scribble }

fn outlines(plan: Plan) -> List<Ring> { plan.parcels.map(parcel => copy parcel.rings[0]) }

test "a position becomes the nearest corner within the snap, or the first of two" {
  (x, y, corner) = each((-6, 8, 0), (8, 0, 0), (9, 0, 1), (26, 0, 1), (-6, 9, 2), (27, 0, 2))
  expect outlines(join(drawing([[(0, 0)], [(16, 0)], [(x, y)]]), 10)) == [[0], [1], [corner]]
}

test "monuments come first, and only those in one place are merged" {
  joined = join(drawing([[(3, 0), (900, 0), (0, 900)]], [(0, 0), (1, 0), (0, 0)]), 10)
  expect joined.corners.map(corner => (corner.at.x, corner.is_fixed))
    == [(0, true), (1, true), (900, false), (0, false)]

  // The ring starts at the nearer monument, and its last side takes in the other.
  expect outlines(joined) == [[1, 2, 3, 0]]
}

test "repeats in a row count once, including a ring's last and first" {
  ring: List<(Int, Int)> = [(0, 0), (1, 1), (900, 0), (900, 0), (0, 900), (0, 2), (2, 0)]
  expect outlines(join(drawing([ring]), 10)) == [[0, 1, 2]]
}

test "a corner joins a side within the snap, strictly between its ends" {
  (x, y, joins) =
    each((292, 406, true), (291, 406, false), (1, 1, true), (-4, 3, false), (596, 803, false))
  joined = join(drawing([[(0, 0), (600, 800), (900, 0)]], [(0, 0), (600, 800), (x, y)]), 10)
  expect outlines(joined) == if joins { [[0, 2, 1, 3]] } else { [[0, 1, 3]] }
}

test "neighbors list a side's corners in opposite orders, even two that are equally far along" {
  rings: List<List<(Int, Int)>> = [[(0, 0), (900, 0), (0, 900)], [(900, 0), (0, 0), (0, -900)]]
  joined = join(drawing(rings, [(700, 0), (300, 2), (300, -2)]), 10)
  expect outlines(joined) == [[3, 1, 2, 0, 4, 5], [4, 0, 2, 1, 3, 6]]
}

test "a sliver's corner doesn't join the side that the sliver shares with its neighbor" {
  rings: List<List<(Int, Int)>> = [[(900, 0), (0, 0), (0, -900)], [(0, 0), (900, 0), (450, 3)]]
  expect outlines(join(drawing(rings), 10)) == [[0, 1, 2], [1, 0, 3]]
}

test "a monument reaches its two nearest sides, and no third" {
  rings: List<List<(Int, Int)>> = [
    [(-100, 7), (100, 7), (0, 900)],
    [(-200, -7), (200, -7), (0, -900)],
    [(-300, 0), (300, 0), (900, 900)],
  ]
  expect outlines(join(drawing(rings, [(0, 0)]), 7)).map(ring => ring.has(0)) == [true, false, true]
}

test "joining agrees with the slow model" (seed: u32) {
  (spacing, jitter, snap) = each(
    (1, 0, 0),
    (2, 1, 1),
    (20, 6, 5),
    (5000, 15, 10),
    (3000, 1500, 1000),
    (499_999_000_000, 900, 1000),
  )
  drawn = scribble(spacing, jitter, seed)
  expect join(drawn, snap) == joining_model.join(drawn, snap)
}
