// The line that `pack` and `import` each end with, on standard error.
import ./importing { Imported }
import ./packing { PackedMap }
import ./survey { Survey }

pub fn of_pack(surveyed: Survey, map: PackedMap) -> Text {
  parcels = surveyed.plan.parcels.size.with_noun("parcel", "parcels")
  corners = map.corner_count.with_noun("corner", "corners")
  var text = "packed {parcels} with {corners} into {map.bytes.size.with_noun("byte", "bytes")}"
  if surveyed.unused_corners > 0 {
    text.add(
      ", and left out {surveyed.unused_corners.with_noun("unused corner", "unused corners")}"
    )
  }

  pegs = surveyed.plan.corners.size - map.corner_count
  if pegs > 0 {
    text.add(", and thinned out {pegs.with_noun("corner", "corners")}")
  }

  text
}

pub fn of_import(imported: Imported) -> Text {
  parcels = imported.joined.parcels.size.with_noun("parcel", "parcels")
  corners = imported.joined.corners.size.with_noun("corner", "corners")
  changed = imported.changes.count(change => change != 0).with_noun("area", "areas")
  "imported {parcels} with {corners}, and joining changed {changed}"
}
