// GeoJSON for tests.

pub fn collection(features: [Text]) -> Text {
  `{"type":"FeatureCollection","features":[` + "\n{features.join(",\n")}\n]}\n"
}

pub fn shape(properties: Str, kind: Str, coordinates: Str) -> Text {
  `{"type":"Feature","properties":{`
    + properties
    + `},"geometry":{"type":"`
    + kind
    + `","coordinates":`
    + coordinates
    + "}}"
}

pub fn polygon(name: Str, rings: Str) -> Text {
  shape("\"name\":\"{name}\"", "Polygon", "[{rings}]")
}

pub fn monument(position: Str) -> Text { shape("", "Point", position) }
