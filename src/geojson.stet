// Reads and writes GeoJSON, for mapping programs.
import json
import scan
import unicode
import ./geometry { Coordinate, Meters, Point, max_coordinate }
import ./plan { Corner, Parcel, Plan, Ring, can_draw }
import ./tolerance { SixPlaces, Tolerance }

// A file's parcels and monuments, as far as they can be read. Each position is a corner of its own,
// in the file's order, and rings run whichever way they were drawn.
pub data Drawing {
  plan: Plan = Plan { corners: [], parcels: [] },
  origins: List<Origin> = [],  // There's one for each parcel.
  flaws: List<Flaw> = [],
  projections: Set<Projection> = Set(),  // It's empty if the file has no crs, or only null ones.
}

// What one crs says. It's unclear if it doesn't give exactly one name.
pub type Projection = named(Text) | unclear

// The allowance is this parcel's portion of its feature's.
pub data Origin { feature: Feature, allowance: Allowance? }
pub data Feature { number: Size, name: Text? }
pub data Allowance { written: Text, tolerance: Tolerance }

// One reason that a feature can't be read.
pub data Flaw { feature: Feature, reason: Text }

pub data Unreadable { reason: Text }

// Only fails if the file as a whole can't be read.
pub fn read(bytes: [u8], name_property: Str) -> Drawing fails Unreadable {
  // What's ignored may be as deep or as repetitive as it likes.
  options = json.Options { allow_duplicates: true, keep_deeper_raw: true }
  document = json.parse_with(bytes, options) catch e {
    fail Unreadable { reason: not_json(e, bytes) }
  }

  if member(document.root(), "type").as_text() != "FeatureCollection" {
    fail Unreadable { reason: "it isn't a GeoJSON FeatureCollection" }
  }

  var drawing = Drawing {}
  drawing.read_crs(document.root())
  for i, node in list(member(document.root(), "features"), "features") {
    var feature = Feature { number: i + 1, name: none }
    drawing.read_feature(node, name_property, edit feature) catch e { drawing.note(feature, e) }
  }

  drawing
}

fn not_json(error: json.Error, bytes: [u8]) -> Text {
  text = bytes.utf8() else return "it isn't UTF-8 text"
  offset = error.offset else return "{error.reason}"
  "line {scan.position(text, offset).line}: {error.reason}"
}

fn Drawing.note(edit self, feature: Feature, problem: Unreadable) {
  @flaws.push(Flaw { feature, reason: problem.reason })
}

// A collection, a feature and a geometry can each have a crs. One that's null says nothing.
fn Drawing.read_crs(edit self, object: json.Node) {
  name = {
    crs = member(object, "crs")
    if not crs.has_value() { return }
    member(member(crs, "properties"), "name").as_text()
  } catch Unreadable(_) {
    none
  }

  @projections.add(if name is some(given) { :named(given) } else { :unclear })
}

// This goes on past a flaw where it can, so that one run finds as many as possible.
fn Drawing.read_feature(edit self, node: json.Node, name_property: Str, edit feature: Feature) {
  properties = member(node, "properties")
  feature.name = read_name(member(properties, name_property))
  geometry = member(node, "geometry")
  @read_crs(node)
  @read_crs(geometry)
  kind = member(geometry, "type").as_text() else fail Unreadable { reason: "it has no geometry" }
  coordinates = member(geometry, "coordinates")
  parts: List<json.Node> = match kind {
    "Point" => return @plan.corners.push(Corner { at: read_position(coordinates), is_fixed: true })
    "Polygon" => [coordinates]
    "MultiPolygon" => list(coordinates, "parts")
    else => fail Unreadable { reason: "it's a {kind}, and not a Polygon, MultiPolygon or Point" }
  }

  if feature.name is none {
    @note(feature, Unreadable {
      reason: "it needs text or a number as its property {name_property}",
    })
  }

  allowance = read_allowance(properties)?.portion(parts.size) catch e {
    @note(feature, e)
    none
  }

  for i, part in parts {
    rings = @read_rings(part) catch e {
      @note(feature, e)
      []
    }

    name = feature.name else continue
    @plan.parcels.push(Parcel {
      name: if parts.size == 1 { name } else { "{name} ({i + 1})" },
      rings,
    })

    @origins.push(Origin { feature, allowance })
  }
}

fn read_name(node: json.Node) -> Text? {
  match node.value() {
    :number(written) => written
    :text(text) if not unicode.trim(text).is_empty() => unicode.trim(text)
    else => none
  }
}

fn read_allowance(properties: json.Node) -> Allowance? {
  node = member(properties, "allow", ignores_case: true)
  if not node.has_value() { return none }
  if node.as_text() is some(text) and Tolerance.read(unicode.trim(text)) is some(tolerance) {
    return Allowance { written: unicode.trim(text), tolerance }
  }

  fail Unreadable { reason: "its allow {Tolerance.misfit}" }
}

// Returns what each of a feature's parts is allowed. A percentage already scales with the part.
fn Allowance.portion(self, part_count: Size) -> Allowance {
  require part_count >= 1
  claim match @tolerance {
    :percent(_) => result == self
    :square_meters(whole) => result.tolerance is :square_meters(part)
      and part_count * part.units <= whole.units < part_count * (part.units + 1)
  }

  if part_count == 1 { return self }
  :square_meters(whole) = @tolerance else return self
  part = SixPlaces.units(whole.units / part_count)
  Allowance { written: "{part}m2", tolerance: :square_meters(part) }
}

fn Drawing.read_rings(edit self, polygon: json.Node) -> List<Ring> {
  list(polygon, "rings").map(ring => {
    var points = list(ring, "positions").map(node => read_position(node))
    while points.size > 1 and points.last() == points.first() { _ = points.pop() }

    first = @plan.corners.size
    @plan.corners.append(points.map(at => Corner { at }))
    List.filled_by(points.size, i => first + i)
  })
}

fn read_position(node: json.Node) -> Point {
  Point { x: read_coordinate(node.item(0)), y: read_coordinate(node.item(1)) }
}

fn read_coordinate(node: json.Node) -> Coordinate {
  :number(written) = node.value() else fail Unreadable { reason: "a position needs two numbers" }
  millimeters(written) else fail Unreadable { reason: "{written} is beyond a million kilometers" }
}

// Rounds a JSON number of meters, with halves away from zero. It works on the digits, since the
// nearest float may be on the other side of a half.
fn millimeters(number: Str) -> Coordinate? {
  (significand, exponent) = if number.has('E') { number.cut('E') } else { number.cut('e') }
  (whole, fraction) = significand.trim_prefix("-").cut('.')
  digits = whole + (fraction else "")

  // If the point moves farther than this, the answer is the same, as it's zero or out of range.
  farthest = digits.size + 13
  kept = whole.size + 3 + bounded_exponent(exponent else "0", farthest)
  var rounded = 0
  for i in 0..kept {
    rounded = rounded * 10 + digit_at(digits, i)
    if rounded > max_coordinate { return none }
  }

  if digit_at(digits, kept) >= 5 { rounded += 1 }
  Coordinate.of(if number.starts_with("-") { -rounded } else { rounded })
}

fn bounded_exponent(written: Str, bound: Int) -> Int {
  exponent = written.to_int() else return if written.starts_with("-") { -bound } else { bound }
  exponent.clamp(-bound, bound)
}

// There are zeros before and after the digits that are written.
fn digit_at(digits: Str, index: Int) -> Int { Int(digits.get(index) else '0') - '0' }

// Fails if it's given twice, since mapping programs don't agree on which one counts.
fn member(object: json.Node, name: Str, ignores_case: Bool = false) -> json.Node {
  var found: json.Node? = none
  for each in object.as_object() else json.no_members {
    matches = if ignores_case { each.name.equals_no_case_ascii(name) } else { each.name == name }
    if not matches { continue }
    if found is not none { fail Unreadable { reason: "it gives {name} twice" } }
    found = each.value
  }

  found else object.at(name)  // This is a missing value.
}

fn list(node: json.Node, items: Str) -> List<json.Node> {
  if node.as_list()?.list() is some(nodes) and not nodes.is_empty() { return nodes }
  fail Unreadable { reason: "a list of {items} is missing or empty" }
}

// Writes one feature to a line, with the parcels first, and then the monuments.
pub fn format(plan: Plan) -> Text {
  proved require every parcel in plan.parcels { can_draw(parcel, plan.corners.size) }
  claim never panics

  var text: Text = `{"type":"FeatureCollection","features":[`, separator: Str = "\n"
  for parcel in plan.parcels {
    text.add(separator)
    text.add(feature(`"name":` + json.quote(parcel.name), "Polygon", polygon(parcel, plan.corners)))
    separator = ",\n"
  }

  for corner in plan.corners {
    if not corner.is_fixed { continue }
    text.add(separator)
    text.add(feature("", "Point", position(corner.at)))
    separator = ",\n"
  }

  text + "\n]}\n"
}

fn feature(properties: Str, kind: Str, coordinates: Str) -> Text {
  geometry = "\{\"type\":\"{kind}\",\"coordinates\":{coordinates}}"
  "\{\"type\":\"Feature\",\"properties\":\{{properties}},\"geometry\":{geometry}}"
}

fn polygon(parcel: Parcel, corners: [Corner]) -> Text {
  rings = parcel.rings.map(ring => {
    positions = ring.map(corner => position(corners[corner].at))
    "[{positions.join(",")},{positions[0]}]"
  })

  "[{rings.join(",")}]"
}

fn position(at: Point) -> Text { "[{Meters.units(at.x)},{Meters.units(at.y)}]" }
