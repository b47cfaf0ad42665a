// Finds and words what's wrong with a drawing. Its author has never seen the corners' numbers, so
// these messages give positions.
import ./geojson { Drawing, Feature, Flaw }
import ./geometry { Meters, Point, turn }
import ./layout
import ./plan { Corner, Parcel, Plan, Ring, Side, is_name, ring_area }
import ./survey

// Returns a line for each flaw of each feature, in the file's order.
pub fn of_features(drawing: Drawing, corner_count: Size) -> List<Text> {
  var flaws = copy drawing.flaws, first_with = Map<Text, Size>()
  for i, parcel in drawing.plan.parcels {
    feature = drawing.origins[i].feature
    if name_fault(parcel.name, corner_count) is some(reason) {
      flaws.push(Flaw { feature, reason })
    }

    first = first_with.get_or_insert(parcel.name, feature.number)
    if first != feature.number {
      flaws.push(Flaw { feature, reason: "feature {first} already has the name {parcel.name}" })
    }
  }

  flaws.sort_by_int(flaw => flaw.feature.number)
  flaws.dedup()
  flaws.map(flaw => "{describe_feature(flaw.feature)}: {flaw.reason}")
}

fn describe_feature(feature: Feature) -> Text {
  name = feature.name else return "feature {feature.number}"
  "feature {feature.number} ({name})"
}

fn name_fault(name: Str, corner_count: Size) -> Text? {
  if not is_name(name) { return "a name can't have control characters" }
  if survey.has_comment_after_corners(name, word => is_corner_number(word, corner_count)) {
    return "in a survey, this name would be taken for a parcel with a comment after it"
  }

  none
}

fn is_corner_number(word: Str, corner_count: Size) -> Bool {
  word.to_int() is some(number) and 1 <= number <= corner_count and word == "{number}"
}

pub fn looks_like_degrees(corners: [Corner]) -> Bool {
  not corners.is_empty()
    and corners.all(corner => corner.at.x.abs() <= 180_000 and corner.at.y.abs() <= 90_000)
}
