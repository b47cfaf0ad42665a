// Joins parcels that were drawn one by one, so that neighbors list the same corners.
import ./geometry { Point, squared_distance }
import ./plan { Corner, Parcel, Plan, Ring }

// In millimeters.
pub type Snap = Int where 0 <= it <= 1000

// Rings keep their start and direction. The result needn't be sound, and a ring may have collapsed.
pub fn join(drawn: Plan, snap: Snap) -> Plan { merge_corners(drawn, snap) }

fn merge_corners(drawn: Plan, snap: Snap) -> Plan {
  var made = Corners { snap }
  for corner in drawn.corners {
    if corner.is_fixed and made.nearest(corner.at, 0) is none { _ = made.add(corner) }
  }

  var merged = List<Size>()
  for corner in drawn.corners {
    merged.push(made.nearest(corner.at, snap) else made.add(Corner { at: corner.at }))
  }

  parcels = drawn.parcels.map(parcel => {
    Parcel { name: parcel.name, rings: parcel.rings.map(ring => merge_ring(ring, merged)) }
  })

  Plan { corners: take made.corners, parcels }
}

fn merge_ring(drawn: Ring, merged: [Size]) -> Ring {
  var ring = drawn.map(position => merged[position])
  ring.dedup()
  if ring.size > 1 and ring.last() == ring.first() { _ = ring.pop() }
  ring
}

// The corners so far, filed by square cells that are wider than twice the snap.
type Corners { snap: Snap, corners: List<Corner> = [], cells: Map<(Int, Int), List<Size>> = Map() }

fn Corners.cell(self, coordinate: Int) -> Int { coordinate.floor_div(2 * @snap + 1) }

fn Corners.add(edit self, corner: Corner) -> Size {
  @cells.get_or_insert((@cell(corner.at.x), @cell(corner.at.y)), []).push(@corners.size)
  @corners.push(corner)
  @corners.size - 1
}

// A tie goes to the corner that was made first.
fn Corners.nearest(self, at: Point, distance: Snap) -> Size? {
  var best: (i128, Size)? = none
  for column in @cell(at.x - distance)..=@cell(at.x + distance) {
    for row in @cell(at.y - distance)..=@cell(at.y + distance) {
      for corner in @cells.get((column, row)) else continue {
        found = (squared_distance(at, @corners[corner].at), corner)
        if found.0 <= distance * distance { best = min(best else found, found) }
      }
    }
  }

  best?.1
}
