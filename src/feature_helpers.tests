// Helpers that write GeoJSON for tests.

pub fn collection(features: [Text]) -> Text {
  `{"type":"FeatureCollection","features":[` + "\n{features.join(",\n")}\n]}\n"
}

pub fn shape(properties: Str, kind: Str, coordinates: Str) -> Text {
  `{"type":"Feature","properties":{`
    + properties
    + `},"geometry":{"type":"`
    + kind
    + `","coordinates":`
    + coordinates
    + "}}"
}

pub fn polygon(name: Str, rings: Str) -> Text {
  shape("\"name\":\"{name}\"", "Polygon", "[{rings}]")
}

pub fn monument(position: Str) -> Text { shape("", "Point", position) }

// Puts a `crs` member first in an object.
pub fn with_crs(crs: Str, object: Str) -> Text { `{"crs":` + "{crs},{object[1..]}" }

pub fn named_crs(name: Str) -> Text { `{"type":"name","properties":{"name":"` + name + `"}}` }
