// Reads and writes the survey's text format, which README.md describes.
part proofs/survey

import ./geometry { Area, Coordinate, Meters, Point }
import ./parcel_name
import ./plan { Corner, Monument, Parcel, Plan, Ring, ring_area }
import ./tolerance { Tolerance }
import ./wording { Sheet, sheet_of, states_corner, states_parcels, states_ring, states_survey }

// The plan has just the corners that parcels use, numbered in the order of their first use.
pub data Survey {
  plan: Plan,
  corner_names: List<Text>,
  tolerances: List<Tolerance?>,  // Each parcel's own, if it has one.
  unused_corners: Size,
  unused_monuments: List<Monument>,  // They aren't in the plan, but have to stay on their land.
} where tolerances.size == plan.parcels.size

pub data Mistake { line: Int, message: Text }

// What the lines so far have said. Here, corners are in the order of their lines.
type Reader {
  line: Int = 0,
  corners: List<Corner> = [],
  corner_names: List<Text> = [],
  corner_by_name: Map<Text, Size> = Map(),
  parcels: List<Parcel> = [],
  parcel_names: Set<Text> = Set(),
  tolerances: List<Tolerance?> = [],
  last_parcel_area: Area = 0,
}

pub fn parse(text: Str) -> Survey fails Mistake {
  claim if succeeds { states_survey(sheet_of(text.lines()), result) }

  var reader = Reader {}
  lines = text.lines()
  for done, line in lines {
    invariant reader.has_read(sheet_of(lines[..done]))

    reader.line += 1
    reader.read_line(line.trim())
  }

  if reader.parcels.is_empty() {
    fail Mistake { line: max(reader.line, 1), message: "the survey ends without any parcel" }
  }

  reader.finish()
}

fn Reader.mistake(self, take message: Text) -> Mistake { Mistake { line: @line, message } }

fn Reader.read_line(edit self, line: Str) fails Mistake {
  claim every sheet: Sheet {
    if succeeds and (old self).has_read(sheet) { @has_read(sheet.with_line(line)) }
  }

  keyword = line.words().first() else return
  rest = line[keyword.size..].trim()
  match keyword {
    "corner" => @read_corner(rest)
    "parcel" => @read_parcel(rest)
    "hole" => @read_hole(rest)
    "allow" => @read_tolerance(rest)
    _ if keyword.starts_with("#") => @skip_comment(line)
    else => fail @mistake("expected corner, parcel, hole or allow, but found {keyword}")
  }
}

// An editor shows what follows any of these as a new line, which would be skipped too.
fn Reader.skip_comment(self, text: Str) fails Mistake {
  if text.chars.any(c => c is '\r' | '\u{b}' | '\u{c}' | '\u{85}' | '\u{2028}' | '\u{2029}') {
    fail @mistake("this comment has a line break in it that isn't LF or CR LF")
  }
}

fn Reader.read_corner(edit self, text: Str) fails Mistake {
  claim every sheet: Sheet {
    if succeeds and (old self).has_read(sheet) { @has_read(sheet.with_corner(text)) }
  }

  words = text.words().list()
  is_fixed = words.size == 4 and words[3] == "fixed"
  if words.size != 3 and not is_fixed {
    fail @mistake("expected corner NAME X Y, with or without fixed after it")
  }

  name = words[0]
  if name.has(':') { fail @mistake("a corner's name can't have a colon") }
  if @corner_by_name.has(name) { fail @mistake("there's already a corner {name}") }
  at = Point { x: @coordinate(words[1]), y: @coordinate(words[2]) }
  @corner_by_name[name] = @corners.size
  @corner_names.push(name)
  @corners.push(Corner { at, is_fixed })
}

fn Reader.coordinate(self, word: Str) -> Coordinate fails Mistake {
  meters = Meters.read(word) else fail @mistake("{word} isn't meters with at most 3 decimals")
  Coordinate.of(meters.units) else fail @mistake("{word} is beyond a million kilometers")
}

fn Reader.read_parcel(edit self, text: Str) fails Mistake {
  claim every sheet: Sheet {
    if succeeds and (old self).has_read(sheet) { @has_read(sheet.with_parcel(text)) }
  }

  (label, some(corners)) = text.cut_last(':') else fail @mistake("expected parcel NAME: CORNERS")
  name = label.trim()
  name_fault = parcel_name.find_fault(name, word => @corner_by_name.has(word))
  if name_fault is some(:comment_after_corners(_)) {
    fail @mistake("a comment needs a line of its own")
  }

  if name_fault is some(:unprintable) {
    fail @mistake("a parcel needs a name, with no control characters")
  }

  if not @parcel_names.add(name) { fail @mistake("there's already a parcel {name}") }
  outline = @ring(corners, is_hole: false)

  // The last of the name's faults is only reported if the line has no other.
  if name_fault is not none {
    fail @mistake(
      "this parcel's name has a colon and then two corners, so the line may have a comment "
        + "or a second parcel on it"
    )
  }

  @last_parcel_area = ring_area(@corners, outline)
  @parcels.push(Parcel { name, rings: [outline] })
  @tolerances.push(none)
}

fn Reader.read_hole(edit self, text: Str) fails Mistake {
  claim every sheet: Sheet {
    if succeeds and (old self).has_read(sheet) { @has_read(sheet.with_hole(text)) }
  }

  if @parcels.is_empty() { fail @mistake("a hole has to follow its parcel") }
  hole = @ring(text, is_hole: true)
  @last_parcel_area += ring_area(@corners, hole)
  if @last_parcel_area <= 0 { fail @mistake("this hole leaves its parcel no area") }
  @parcels[@parcels.size - 1].rings.push(hole)
}

fn Reader.read_tolerance(edit self, text: Str) fails Mistake {
  claim every sheet: Sheet {
    if succeeds and (old self).has_read(sheet) { @has_read(sheet.with_allowance(text)) }
  }

  last = @tolerances.last() else fail @mistake("an allowance has to follow its parcel")
  if last is not none { fail @mistake("this parcel already has an allowance") }
  tolerance = Tolerance.read(text) else fail @mistake("an allowance {Tolerance.misfit}")
  @tolerances[@tolerances.size - 1] = tolerance
}

// Reads corners in either direction, and turns the ring so that its parcel is on its left.
fn Reader.ring(self, text: Str, is_hole: Bool) -> Ring fails Mistake {
  claim if succeeds and @knows_its_corners() {
    states_ring(text.word_list(), result, @corner_names)
  }

  var ring = Ring()
  spec words = text.word_list()
  for name in text.words() {
    invariant ring.size <= words.size and _rest.remaining() == words[ring.size..]
    invariant every i, corner in ring { @corner_by_name.get(words[i]) == corner }

    ring.push(@corner_by_name.get(name) else fail @mistake("no earlier line gives corner {name}"))
  }

  // Many mapping programs close a ring by repeating its first corner.
  if ring.first() == ring.last() { _ = ring.pop() }
  if ring.size < 3 { fail @mistake("a boundary needs at least three corners") }

  in_order = ring.sorted()
  for i in 1..in_order.size {
    if in_order[i] == in_order[i - 1] {
      fail @mistake("the boundary passes corner {@corner_names[in_order[i]]} twice")
    }
  }

  area = ring_area(@corners, ring)
  if area == 0 {
    fail @mistake("the boundary encloses no area, or crosses itself")
  }

  prove if @knows_its_corners() {
    every i, corner in ring {
      corner < @corner_names.size and @corner_names[corner] == words[i]
    }
  }

  if (area < 0) != is_hole { ring[1..].reverse() }
  ring
}

// Renumbers the corners by their first use, which lets a packed map leave those numbers out.
fn Reader.finish(take self) -> Survey {
  claim every sheet: Sheet {
    if (old self).has_read(sheet) { states_survey(sheet, result) }
  }

  var parcels = take @parcels, used = List<Size>()
  var new_index: List<Size?> = List.filled(@corners.size, none)
  for parcel in parcels {
    invariant are_inverses(used, new_index)

    for ring in parcel.rings {
      for corner in ring {
        if new_index[corner] is not none { continue }
        new_index[corner] = used.size
        used.push(corner)
      }
    }
  }

  spec as_read = parcels
  for done, edit parcel in parcels {
    invariant every i in 0..done { is_renumbered(as_read[i], parcels[i], new_index) }

    renumber(edit parcel, new_index)
  }

  Survey {
    unused_corners: @corners.size - used.size,
    unused_monuments: unused_monuments(@corners, @corner_names, new_index),
    plan: Plan { corners: used.map(corner => @corners[corner]), parcels },
    corner_names: used.map(corner => @corner_names[corner]),
    tolerances: take @tolerances,
  }
}

fn unused_monuments(corners: [Corner], names: [Text], new_index: [Size?]) -> List<Monument> {
  claim every i, corner in corners {
    if corner.is_fixed and i < new_index.size and new_index[i] is none {
      result.any(unused => unused.at == corner.at)
    }
  }

  var monuments = List<Monument>()
  for i, corner in corners {
    if corner.is_fixed and new_index[i] is none {
      monuments.push(Monument { name: names[i], at: corner.at })
    }
  }

  monuments
}

fn renumber(edit parcel: Parcel, new_index: [Size?]) {
  claim is_renumbered(old parcel, parcel, new_index)

  for edit ring in parcel.rings { renumber_ring(edit ring, new_index) }
}

fn renumber_ring(edit ring: Ring, new_index: [Size?]) {
  claim is_renumbered_ring(old ring, ring, new_index)

  for edit corner in ring {
    corner = new_index[corner] else panic("a parcel uses this corner")
  }
}

// Writes a plan as a survey, with the corners numbered from 1.
pub fn format(plan: Plan) -> Text {
  claim never panics

  var text = format_corners(plan.corners)
  for parcel in plan.parcels { text.add(format_parcel(parcel)) }
  text
}

pub fn format_corners(corners: [Corner]) -> Text {
  var text = ""
  for index, corner in corners {
    text.add("corner {index + 1} {Meters.units(corner.at.x)} {Meters.units(corner.at.y)}")
    text.add(if corner.is_fixed { " fixed\n" } else { "\n" })
  }

  text
}

pub fn format_parcel(parcel: Parcel) -> Text {
  var text = ""
  for index, ring in parcel.rings {
    if index == 0 { text.add("parcel {parcel.name}:") } else { text.add("hole") }
    for corner in ring { text.add(" {corner + 1}") }
    text.add("\n")
  }

  text
}
