// Joins parcels that were drawn one by one, so that neighbors list the same corners.
import big
import ./corner_tree { Segment, Tree }
import ./geometry { Distance, Point, squared_distance, turn }
import ./plan { Corner, Parcel, Plan, Ring, next_in }

// In millimeters.
pub type Snap = Int where 0 <= it <= 1000

// Rings keep their start and direction. The result needn't be sound, and a ring may have collapsed.
pub fn join(drawn: Plan, snap: Snap) -> Plan {
  claim keeps_positions(drawn, result, snap)

  var plan = merge_corners(drawn, snap)
  if plan.corners.is_empty() { return plan }
  tree = Tree.new(plan.corners, List.filled(plan.corners.size, Distance(snap)))

  // A corner only joins one side at a time, and a monument may be between two.
  for _ in 0..2 {
    invariant keeps_positions(drawn, plan, snap)

    additions = find_additions(plan, tree, snap)
    plan.parcels = plan.parcels.map(parcel => with_additions(parcel, additions))
  }

  plan
}

// The monuments are exactly those that were drawn. Each parcel has its name and its rings, and each
// ring has a corner within the snap of each of its positions.
pub spec fn keeps_positions(drawn: Plan, joined: Plan, snap: Int) -> Bool {
  (every corner: Corner {
    if corner.is_fixed { joined.corners.has(corner) == drawn.corners.has(corner) }
  })
    and joined.parcels.size == drawn.parcels.size
    and every i, parcel in joined.parcels {
      follows_parcel(drawn.corners, drawn.parcels[i], joined.corners, parcel, snap)
    }
}

spec fn follows_parcel(
  positions: [Corner],
  drawn: Parcel,
  corners: [Corner],
  joined: Parcel,
  snap: Int,
) -> Bool {
  joined.name == drawn.name
    and joined.rings.size == drawn.rings.size
    and every i, ring in joined.rings {
      follows_ring(positions, drawn.rings[i], corners, ring, snap)
    }
}

spec fn follows_ring(
  positions: [Corner],
  drawn: [Size],
  corners: [Corner],
  joined: [Size],
  snap: Int,
) -> Bool {
  every position in drawn {
    position < positions.size and any corner in joined {
      corner < corners.size and is_near(positions[position].at, corners[corner].at, snap)
    }
  }
}

spec fn is_near(a: Point, b: Point, snap: Int) -> Bool {
  (a.x - b.x) * (a.x - b.x) + (a.y - b.y) * (a.y - b.y) <= snap * snap
}

fn merge_corners(drawn: Plan, snap: Snap) -> Plan {
  claim keeps_positions(drawn, result, snap)

  var made = Corners { snap }, monuments = Set<Point>()
  for done, corner in drawn.corners {
    invariant every each: Corner {
      made.corners.has(each) == (each.is_fixed and drawn.corners[..done].has(each))
    }

    invariant every at in monuments { made.corners.has(Corner { at, is_fixed: true }) }

    if corner.is_fixed and monuments.add(corner.at) { _ = made.add(corner) }
  }

  var parcels = List<Parcel>()
  for done, parcel in drawn.parcels {
    invariant keeps_positions(
      Plan { corners: drawn.corners, parcels: drawn.parcels[..done] },
      Plan { corners: made.corners, parcels },
      snap,
    )

    parcels.push(made.merge_parcel(parcel, drawn.corners))
  }

  Plan { corners: take made.corners, parcels }
}

// The corners so far, filed by square cells that are wider than twice the snap.
type Corners { snap: Snap, corners: List<Corner> = [], cells: Map<(Int, Int), List<Size>> = Map() }

// Only ordinary corners have been added since, and none has moved.
spec fn Corners.has_grown_from(self, before: Corners) -> Bool {
  @snap == before.snap
    and @corners.size >= before.corners.size
    and (every i, corner in before.corners { @corners[i] == corner })
    and every i in before.corners.size..@corners.size { not @corners[i].is_fixed }
}

fn Corners.merge_parcel(edit self, drawn: Parcel, positions: [Corner]) -> Parcel {
  claim @has_grown_from(old self) and follows_parcel(positions, drawn, @corners, result, @snap)

  var rings = List<Ring>()
  for ring in drawn.rings { rings.push(@merge_ring(ring, positions)) }

  Parcel { name: drawn.name, rings }
}

fn Corners.merge_ring(edit self, drawn: Ring, positions: [Corner]) -> Ring {
  claim @has_grown_from(old self) and follows_ring(positions, drawn, @corners, result, @snap)

  var ring = Ring()
  for position in drawn {
    at = positions[position].at
    corner = @nearest(at) else @add(Corner { at })
    if ring.last() != corner { ring.push(corner) }
  }

  if ring.size > 1 and ring.last() == ring.first() { _ = ring.pop() }
  ring
}

fn Corners.cell(self, coordinate: Int) -> Int { coordinate.floor_div(2 * @snap + 1) }

fn Corners.add(edit self, corner: Corner) -> Size {
  @cells.get_or_insert((@cell(corner.at.x), @cell(corner.at.y)), []).push(@corners.size)
  @corners.push(corner)
  @corners.size - 1
}

// Returns the nearest corner within the snap. A tie goes to the one that was made first.
fn Corners.nearest(self, at: Point) -> Size? {
  claim if result is some(corner) {
    corner < @corners.size and is_near(at, @corners[corner].at, @snap)
  }

  var best: (i128, Size)? = none
  for column in @cell(at.x - @snap)..=@cell(at.x + @snap) {
    for row in @cell(at.y - @snap)..=@cell(at.y + @snap) {
      for corner in @cells.get((column, row)) else continue {
        found = (squared_distance(at, @corners[corner].at), corner)
        if found.0 <= @snap * @snap { best = min(best else found, found) }
      }
    }
  }

  best?.1
}

// A side's corners, as `(from, to)`.
type Ends = (Size, Size)

// Returns the corners that join each side, in order. It has each such side in both directions.
fn find_additions(plan: Plan, tree: Tree, snap: Snap) -> Map<Ends, List<Size>> {
  var contacts = nearest_sides(plan, tree, snap).filter_map(contact => contact)
  contacts.sort_by(contact => contact.along)

  var additions = Map<Ends, List<Size>>()
  for contact in contacts {
    additions.get_or_insert(contact.side, []).push(contact.corner)
  }

  for contact in reverse contacts {
    additions.get_or_insert((contact.side.1, contact.side.0), []).push(contact.corner)
  }

  additions
}

fn with_additions(parcel: Parcel, additions: Map<Ends, List<Size>>) -> Parcel {
  claim result.name == parcel.name and result.rings.size == parcel.rings.size
  claim every i, ring in parcel.rings {
    every corner in ring { result.rings[i].has(corner) }
  }

  Parcel {
    name: parcel.name,
    rings: parcel.rings.map(ring => ring_with_additions(ring, additions)),
  }
}

fn ring_with_additions(ring: Ring, additions: Map<Ends, List<Size>>) -> Ring {
  claim every corner in ring { result.has(corner) }

  var longer = Ring()
  for i, corner in ring {
    longer.push(corner)
    if additions.get((corner, next_in(ring, i))) is some(added) { longer.extend(added) }
  }

  longer
}

// Returns where each corner meets its nearest side. A tie goes to the side that's listed first.
fn nearest_sides(plan: Plan, tree: Tree, snap: Snap) -> List<Contact?> {
  // Rings are numbered through the whole plan, and a side runs the way of the first that has it.
  var rings_with = Map<Ends, List<Int>>(), listed = Set<(Int, Size)>(), number = 0
  for parcel in plan.parcels {
    for ring in parcel.rings {
      for i, from in ring {
        to = next_in(ring, i)
        side = if rings_with.has((to, from)) { (to, from) } else { (from, to) }
        if from != to { rings_with.get_or_insert(side, []).push(number) }
        listed.add((number, from))
      }

      number += 1
    }
  }

  var nearest: List<Contact?> = List.filled(plan.corners.size, none)
  for side, rings in rings_with {
    tree.each_near(Segment.of(plan.corners[side.0].at, plan.corners[side.1].at), corner => {
      contact = Contact.find(plan.corners, corner, side, snap) else return
      if rings.any(ring => listed.has((ring, corner))) { return }
      if nearest[corner] is some(best) and not contact.is_nearer_than(best) { return }
      nearest[corner] = contact
    })
  }

  nearest
}

// Where a corner lies beside a side. To keep them whole, `along` and `gap` are multiplied by the
// side's length.
type Contact { corner: Size, side: Ends, along: i128, gap: i128, squared_length: i128 }

// Returns none unless the corner is within the snap of the side, and strictly between its ends.
fn Contact.find(corners: [Corner], corner: Size, side: Ends, snap: Snap) -> Contact? {
  (at, from, to) = (corners[corner].at, corners[side.0].at, corners[side.1].at)
  along = i128(at.x - from.x) * (to.x - from.x) + i128(at.y - from.y) * (to.y - from.y)
  squared_length = squared_distance(from, to)
  if not 0 < along < squared_length { return none }

  // A gap that's too large to square is far beyond any snap.
  gap = turn(from, to, at).abs()
  if (try gap.checked_mul(gap)) > squared_length * snap * snap { return none }
  Contact { corner, side, along, gap, squared_length }
}

fn Contact.is_nearer_than(self, other: Contact) -> Bool {
  product(@gap * @gap, other.squared_length)
      .compare(product(other.gap * other.gap, @squared_length))
    < 0
}

fn product(a: i128, b: i128) -> big.Integer {
  big.Integer.from_i128(a).mul(big.Integer.from_i128(b))
}
