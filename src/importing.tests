import ./features { collection, polygon }
import ./geojson

fn reasons_for(features: [Text]) -> List<Text> {
  rules = Rules { snap: 10, tolerance: :percent(0.1), is_in_meters: true }
  _ = to_survey(geojson.read(collection(features), "name"), rules) catch Refusal(refusal) {
    return refusal.reasons
  }

  []
}

const square = "[[0,0],[20,0],[20,20],[0,20]]"

test "every parcel that joining spoils is listed, before any overlap" {
  features = [
    polygon("Good", square),
    polygon("Twin", square),
    polygon("Speck", "[[30,0],[30.005,0],[30,0.005]]"),
    polygon("Pinhole", "[[40,0],[50,0],[40,10]],[[41,1],[42,1],[41,1.005]]"),
    polygon("Line", "[[60,0],[61,1],[62,2]]"),
    polygon("Waist", "[[70,0],[80,0],[75.004,5],[80,10],[70,10],[75,5]]"),
    polygon("Bow", "[[90,0],[100,10],[100,0],[90,10]]"),
    polygon("Hollow", "[[111,1],[112,1],[111,2]],[[110,0],[120,0],[110,10]]"),
    polygon("Strip", "[[-1,0],[-0.01,0],[-0.01,20],[-1,20]]"),
  ]
  expect reasons_for(features) == [
    "parcel Speck: a ring collapses to fewer than three corners near (30.000, 0.000)",
    "parcel Pinhole: a ring collapses to fewer than three corners near (41.000, 1.000)",
    "parcel Line: a ring collapses to no area near (60.000, 0.000)",
    "parcel Waist: a ring collapses or touches itself at (75.004, 5.000)",
    "parcel Bow: a ring crosses itself near (95.000, 5.000)",
    "parcel Hollow: its holes leave it no area",
    "parcel Strip: joining would change its area by 0.2000000 m2, and only 0.0198000 m2 is allowed",
  ]
}

test "what pack would refuse is named by its parcels and a position" {
  cases: List<(Text, Text)> = [
    ("[[10,5],[40,8],[40,11]]", "parcel A crosses parcel B near (20.000, 6.000)"),
    ("[[30,0],[45,15],[45,0],[30,30]]", "parcel B crosses itself near (40.000, 10.000)"),
    ("[[5,5],[6,5],[5,6]]", "parcel A overlaps parcel B near (5.000, 5.000)"),
    (square, "parcel A overlaps parcel B near (0.000, 0.000)"),
    (
      "[[30,0],[40,0],[30,10]],[[50,0],[51,0],[50,1]]",
      "near (50.000, 0.000), a hole in parcel B isn't surrounded by that parcel",
    ),
    (
      "[[30,0],[50,0],[50,10],[40,0],[30,10]]",
      "the corner of parcel B at (40.000, 0.000) lies on a side of parcel B, and can't be joined to it",
    ),
  ]
  for (rings, reason) in cases {
    expect reasons_for([polygon("A", square), polygon("B", rings)]) == [reason]
  }
}

test "a crossing is found between sides as long as the world" {
  bow = polygon("A", "[[-1e9,-1e9],[1e9,1e9],[1e9,-1e9],[-1e9,1e9]]")
  expect reasons_for([bow]) == ["parcel A: a ring crosses itself near (0.000, 0.000)"]
}
