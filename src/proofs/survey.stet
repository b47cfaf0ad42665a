// What the reader knows after each line.
part of survey

spec fn Reader.has_read(self, sheet: Sheet) -> Bool {
  @knows_its_corners()
    and not sheet.has_stray_line
    and sheet.corners.size == @corners.size
    and (every i in 0..@corners.size {
      states_corner(sheet.corners[i], @corner_names[i], @corners[i])
    })
    and states_parcels(sheet.parcels, @parcels, @tolerances, @corner_names)
}

spec fn Reader.knows_its_corners(self) -> Bool {
  @corner_names.size == @corners.size
    and (every i, name in @corner_names { @corner_by_name.get(name) == i })
    and every name, i in @corner_by_name { @corner_names.get(i) == name }
}

spec fn are_inverses(used: [Size], new_index: [Size?]) -> Bool {
  (every i, corner in used { corner < new_index.size and new_index[corner] == i })
    and every corner, index in new_index {
      if index is some(i) { used.get(i) == corner }
    }
}

spec fn is_renumbered(before: Parcel, after: Parcel, new_index: [Size?]) -> Bool {
  after.name == before.name
    and after.rings.size == before.rings.size
    and every i in 0..before.rings.size {
      is_renumbered_ring(before.rings[i], after.rings[i], new_index)
    }
}

spec fn is_renumbered_ring(before: [Size], after: [Size], new_index: [Size?]) -> Bool {
  after.size == before.size
    and every i, corner in before { corner < new_index.size and new_index[corner] == after[i] }
}
