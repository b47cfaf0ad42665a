// A plan is a map of parcels, as surveyed or as decoded. Each corner is stored once, and parcels
// name it by its index, so a shared corner can't be in two places.
import ./geometry { Area, Point }

pub data Corner { at: Point, is_fixed: Bool = false }

// A closed boundary, as indexes into the plan's corners. Its parcel is on its left, so an outline
// runs counterclockwise and a hole runs clockwise.
pub type Ring = List<Size>

// The first ring is the outline, and any others are holes.
pub data Parcel { name: Text, rings: List<Ring> }

pub data Plan { corners: List<Corner>, parcels: List<Parcel> }

// A monument that no parcel lists, and so isn't in the plan. One that's listed is a fixed corner.
pub data Monument { name: Text, at: Point }

// Returns the plan's corners, and then a fixed one for each monument.
pub fn Plan.corners_with(self, monuments: [Monument]) -> List<Corner> {
  @corners + monuments.map(monument => Corner { at: monument.at, is_fixed: true })
}

// One edge of one parcel, which lies on its left. Two neighbors each have a side along the
// boundary that they share.
pub data Side { from: Size, to: Size, parcel: Size }

// Whether this can stand on one line of a survey, and be shown safely on a terminal.
pub fn is_name(name: Str) -> Bool {
  not name.is_empty() and name == name.trim() and not name.chars.any(c => c.is_unsafe_to_print())
}

pub spec fn can_draw(parcel: Parcel, corner_count: Int) -> Bool {
  parcel.rings.size >= 1 and every ring in parcel.rings {
    ring.size >= 3 and every corner in ring { corner < corner_count }
  }
}

pub fn Plan.sides(self) -> List<Side> {
  claim result == all_sides(self)

  var sides = List<Side>()
  for index, parcel in @parcels {
    invariant sides == sides_before(@parcels, index)

    for done, ring in parcel.rings {
      invariant sides
        == sides_before(@parcels, index)
          + parcel.rings[..done].flat_map(each => ring_sides(each, index))

      spec before = sides
      for i, from in ring {
        invariant sides == before + ring_sides(ring, index)[..i]

        sides.push(Side { from, to: next_in(ring, i), parcel: index })
      }
    }
  }

  sides
}

pub spec fn all_sides(plan: Plan) -> [Side] { sides_before(plan.parcels, plan.parcels.size) }

// The sides of the first `count` parcels.
pub spec fn sides_before(parcels: [Parcel], count: Int) -> [Side] {
  if count <= 0 or count > min(parcels.size, 1 << 56) { return [] }
  sides_before(parcels, count - 1)
    + parcels[count - 1].rings.flat_map(ring => ring_sides(ring, count - 1))
}

// There's a side from each corner to the next, and from the last back to the first.
pub spec fn ring_sides(ring: [Size], parcel: Size) -> [Side] {
  List.filled_by(ring.size, i => Side { from: ring[i], to: ring[(i + 1) % ring.size], parcel })
}

pub fn next_in(ring: [Size], i: Size) -> Size {
  if i + 1 < ring.size { ring[i + 1] } else { ring[0] }
}

pub fn previous_in(ring: [Size], i: Size) -> Size {
  if i > 0 { ring[i - 1] } else { ring[ring.size - 1] }
}

// Returns the area inside the outline, less that of the holes.
pub fn parcel_area(corners: [Corner], parcel: Parcel) -> Area {
  claim result == true_area(corners, parcel)

  var area: Area = 0
  for ring in parcel.rings { area += ring_area(corners, ring) }

  area
}

// The area is negative if the ring runs clockwise.
pub fn ring_area(corners: [Corner], ring: [Size]) -> Area {
  claim result == shoelace(corners, ring, ring.size)

  var area: Area = 0
  for i, corner in ring {
    from = corners[corner].at
    to = corners[next_in(ring, i)].at
    area += i128(from.x) * to.y - i128(to.x) * from.y
  }

  area
}

// A parcel's area by the surveyor's formula, in integers that have no limit.
pub spec fn true_area(corners: [Corner], parcel: Parcel) -> Int {
  parcel.rings.sum(ring => shoelace(corners, ring, ring.size))
}

// The sum of the formula's terms for a ring's first `count` edges.
pub spec fn shoelace(corners: [Corner], ring: [Size], count: Int) -> Int {
  if not 0 < count <= ring.size { return 0 }
  from = corners.get(ring[count - 1]) else return 0
  to = corners.get(ring[count % ring.size]) else return 0
  shoelace(corners, ring, count - 1) + from.at.x * to.at.y - to.at.x * from.at.y
}
