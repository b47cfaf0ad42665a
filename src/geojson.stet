// Reads and writes GeoJSON, for mapping programs.
import json
import ./geometry { Meters, Point }
import ./plan { Corner, Parcel, Plan, can_draw }

// Writes one feature to a line, with the parcels first, and then the monuments.
pub fn format(plan: Plan) -> Text {
  proved require every parcel in plan.parcels { can_draw(parcel, plan.corners.size) }
  claim never panics

  var text: Text = `{"type":"FeatureCollection","features":[`, separator: Str = "\n"
  for parcel in plan.parcels {
    text.add(separator)
    text.add(feature(`"name":` + json.quote(parcel.name), "Polygon", polygon(parcel, plan.corners)))
    separator = ",\n"
  }

  for corner in plan.corners {
    if not corner.is_fixed { continue }
    text.add(separator)
    text.add(feature("", "Point", position(corner.at)))
    separator = ",\n"
  }

  text + "\n]}\n"
}

fn feature(properties: Str, kind: Str, coordinates: Str) -> Text {
  geometry = "\{\"type\":\"{kind}\",\"coordinates\":{coordinates}}"
  "\{\"type\":\"Feature\",\"properties\":\{{properties}},\"geometry\":{geometry}}"
}

fn polygon(parcel: Parcel, corners: [Corner]) -> Text {
  rings = parcel.rings.map(ring => {
    positions = ring.map(corner => position(corners[corner].at))
    "[{positions.join(",")},{positions[0]}]"
  })

  "[{rings.join(",")}]"
}

fn position(at: Point) -> Text { "[{Meters.units(at.x)},{Meters.units(at.y)}]" }
