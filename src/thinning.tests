import ./geometry { max_coordinate }
import ./model
import ./village_helpers

// Returns the corners' names for each ring that thinning leaves.
fn thinned_rings(text: Str) -> List<Text> {
  thinned = thin(survey.parse(text))
  thinned.plan.parcels.flat_map(parcel => {
    parcel.rings.map(ring => ring.map(corner => copy thinned.corner_names[corner]).join(" "))
  })
}

const square = """
  corner a 0 0
  corner b 40 0
  corner c 40 40
  corner d 0 40
  corner p 10 0
  corner q 20 0
  corner r 30 0

  """

test "a ring that loses its first corner starts at the next one in the stored order" {
  expect thinned_rings("{square}parcel A: {each("q r b c d a p", "q p a d c b r")}") == ["b c d a"]
}

test "a corner that's off the line stays, however slightly" {
  // The triangle a k b has the least area that there is, and its products are beyond a float.
  corners = "corner a -999999999.999 -1000000000\ncorner b 1000000000 999999999.998\n"
    + "corner c -1000000000 1000000000\ncorner k 999999999.999 999999999.997\n"
  expect thinned_rings("{corners}parcel A: a k b c") == ["a k b c"]
}

test "a monument on a straight side stays, and the pegs beside it go" {
  marked = square.replace("q 20 0", "q 20 0 fixed")
  expect thinned_rings("{marked}parcel A: a p q r b c d") == ["a q b c d"]
}

test "a corner where another ring turns stays in every ring" {
  field = "{square}corner s 20 -9\ncorner t 25 -9\ncorner u 20 9\ncorner v 25 9\n"
    + "parcel A: a p q r b c d\n"
  expect thinned_rings("{field}parcel B: a s q p\nparcel C: q s b r")
    == ["a q b c d", "a s q", "q s b"]

  // These only touch the side at that corner.
  expect thinned_rings("{field}parcel B: q s t") == ["a q b c d", "q s t"]
  expect thinned_rings("{field}hole q u v") == ["a q b c d", "q u v"]
}

test "thinning agrees with the slow model, and keeps every area and neighbor" (seed: u32) {
  surveyed = village_helpers.pegged([6, 12, 5000, max_coordinate / 3][seed % 4], seed)
  thinned = thin(surveyed).plan
  expect thinned == survey.parse(survey.format(model.strike_pegs(surveyed.plan))).plan
  expect model.is_sound(thinned) and model.neighbors(thinned) == model.neighbors(surveyed.plan)
  for i in 0..thinned.parcels.size {
    expect model.area(thinned, i) == model.area(surveyed.plan, i)
  }

  for corner in surveyed.plan.corners {
    expect model.is_on_boundary(thinned, corner.at)
    if corner.is_fixed { expect thinned.corners.has(corner) }
  }
}
