// What a survey's lines mean. These definitions are only for claims, and use none of the reader's
// code.
import ./geometry { Meters }
import ./plan { Corner, Parcel }
import ./survey { Survey }
import ./tolerance { Tolerance }

// The survey has the parcels that the lines give, in their order, and each corner is as its one
// line says. No monument is forgotten, and no line is passed over but a comment.
pub spec fn states_survey(sheet: Sheet, survey: Survey) -> Bool {
  Survey { plan, corner_names, tolerances, .. } = survey
  not sheet.has_stray_line
    and corner_names.size == plan.corners.size
    and corner_names.all_distinct(name => name)
    and sheet.corners.all_distinct(words => words.first())
    and (every i in 0..corner_names.size {
      sheet.corners.any(words => states_corner(words, corner_names[i], plan.corners[i]))
    })
    and states_parcels(sheet.parcels, plan.parcels, tolerances, corner_names)
    and every corner: Corner {
      if corner.is_fixed and sheet.gives(corner) {
        plan.corners.has(corner) or survey.unused_monuments.any(unused => unused.at == corner.at)
      }
    }
}

// Whether any line gives this corner, even one that no parcel lists.
pub spec fn Sheet.gives(self, corner: Corner) -> Bool {
  @corners.any(words => words.size > 0 and states_corner(words, words[0], corner))
}

// The words after each `corner`, and what's written about each parcel. A line is stray if it has
// no meaning where it stands.
pub spec data Sheet { corners: List<Words>, parcels: List<Entry>, has_stray_line: Bool }
pub spec data Entry { name: List<u8>, rings: List<Words>, allowance: List<u8>? }
pub type Words = List<List<u8>>

// A `hole` or an `allow` belongs to the last parcel above it.
pub spec fn sheet_of(lines: [Str]) -> Sheet {
  last = lines.last() else return Sheet { corners: [], parcels: [], has_stray_line: false }
  sheet_of(lines[..lines.size - 1]).with_line(last.trim())
}

pub spec fn Sheet.with_line(self, line: [u8]) -> Sheet {
  keyword = line.word_list().first() else return self
  if keyword.size > line.size { return @with_stray_line() }
  rest = line[keyword.size..].trim()
  if keyword == "corner" { return @with_corner(rest) }
  if keyword == "parcel" { return @with_parcel(rest) }
  if keyword == "hole" { return @with_hole(rest) }
  if keyword == "allow" { return @with_allowance(rest) }
  if keyword.starts_with("#") { self } else { @with_stray_line() }
}

pub spec fn Sheet.with_stray_line(self) -> Sheet { Sheet { ..self, has_stray_line: true } }

pub spec fn Sheet.with_corner(self, text: [u8]) -> Sheet {
  Sheet { ..self, corners: @corners + [text.word_list()] }
}

pub spec fn Sheet.with_parcel(self, text: [u8]) -> Sheet {
  (name, some(outline)) = text.cut_last(':') else return @with_stray_line()
  entry = Entry { name: name.trim(), rings: [outline.word_list()], allowance: none }
  Sheet { ..self, parcels: @parcels + [entry] }
}

pub spec fn Sheet.with_hole(self, text: [u8]) -> Sheet {
  above = @parcels.last() else return @with_stray_line()
  @with_last(Entry { ..above, rings: above.rings + [text.word_list()] })
}

pub spec fn Sheet.with_allowance(self, text: [u8]) -> Sheet {
  above = @parcels.last() else return @with_stray_line()
  if above.allowance is not none { return @with_stray_line() }
  @with_last(Entry { ..above, allowance: text })
}

pub spec fn Sheet.with_last(self, entry: Entry) -> Sheet {
  if @parcels.size == 0 {
    self
  } else {
    Sheet { ..self, parcels: @parcels.with_item_at(@parcels.size - 1, entry) }
  }
}

pub spec fn states_corner(words: Words, name: [u8], corner: Corner) -> Bool {
  (if corner.is_fixed { words.size == 4 and words[3] == "fixed" } else { words.size == 3 })
    and words[0] == name
    and states_length(words[1], corner.at.x)
    and states_length(words[2], corner.at.y)
}

pub spec fn states_length(word: [u8], millimeters: Int) -> Bool {
  word.size <= 1 << 48
    and is_utf8(word)
    and Meters.read(word) is some(meters)
    and meters.units == millimeters
}

pub spec fn states_parcels(
  entries: [Entry],
  parcels: [Parcel],
  tolerances: [Tolerance?],
  corner_names: [Text],
) -> Bool {
  parcels.size == entries.size and tolerances.size == entries.size and every i in 0..entries.size {
    states_parcel(entries[i], parcels[i], corner_names)
      and states_tolerance(entries[i].allowance, tolerances[i])
  }
}

pub spec fn states_parcel(entry: Entry, parcel: Parcel, corner_names: [Text]) -> Bool {
  parcel.name == entry.name
    and parcel.rings.size == entry.rings.size
    and every i in 0..entry.rings.size {
      states_ring(entry.rings[i], parcel.rings[i], corner_names)
    }
}

// The ring has the listed corners, from the first on in either direction. The list may end by
// repeating its first.
pub spec fn states_ring(words: Words, ring: [Size], corner_names: [Text]) -> Bool {
  ring.size >= 3
    and (words.size == ring.size or (words.size == ring.size + 1 and words[ring.size] == words[0]))
    and (every corner in ring { corner < corner_names.size })
    and ((every i in 0..ring.size { corner_names[ring[i]] == words[i] })
      or every i in 0..ring.size {
        corner_names[ring[i]] == words[if i == 0 { 0 } else { ring.size - i }]
      })
}

pub spec fn states_tolerance(allowance: List<u8>?, tolerance: Tolerance?) -> Bool {
  text = allowance else return tolerance is none
  tolerance is some(own) and own.is_written_as(text)
}
