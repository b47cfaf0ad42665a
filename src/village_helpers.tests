// Helpers that make sound surveys for tests.
import random
import ./geometry { Meters, Point }
import ./model
import ./plan { Corner, Monument }
import ./survey { Survey }

// Returns size by size fields about `spacing` millimeters wide, far from the origin, with a
// monument at about one corner in twenty.
pub fn fields(size: Int, spacing: Int, seed: Int) -> Survey {
  var rng = random.new(seed), text = ""
  for row in 0..=size {
    for column in 0..=size {
      x = Meters.units(500_000_000 + column * spacing + rng.below(spacing * 2 / 5))
      y = Meters.units(-4_100_000_000 + row * spacing + rng.below(spacing * 2 / 5))
      text.add("corner {row},{column} {x} {y} {if rng.below(20) == 0 { "fixed" } else { "" }}\n")
    }
  }

  for row in 0..size {
    for column in 0..size {
      text.add("parcel {row}/{column}: {row},{column} {row},{column + 1} ")
      text.add("{row + 1},{column + 1} {row + 1},{column}\n")
    }
  }

  survey.parse(text) catch _ { panic("these fields are well formed") }
}

// Returns random parcels and holes on a few corners, in a square that's `span` millimeters wide.
// Slivers and narrow gaps are common, and so are parcels with their own tolerances.
pub fn tangle(span: Int, seed: Int) -> Survey {
  var rng = random.new(seed), text = ""
  for corner in 0..20 {
    (x, y) = (Meters.units(rng.below(span) - span / 2), Meters.units(rng.below(span) - span / 2))
    text.add("corner {corner} {x} {y} {if rng.below(8) == 0 { "fixed" } else { "" }}\n")
  }

  var found = fields(1, 1000, seed)
  for attempt in 0..120 {
    ring = List.filled_by(3 + rng.below(2), _ => "{rng.below(20)}").join(" ")
    var longer = if rng.below(3) == 0 {
      "{text}hole {ring}\n"
    } else {
      "{text}parcel {attempt}: {ring}\n"
    }

    if rng.below(4) == 0 {
      longer.add(["allow 0%\n", "allow 100%\n", "allow 0.001m2\n"][rng.below(3)])
    }

    read = survey.parse(longer) catch _ { continue }
    if model.is_sound(read.plan) { (text, found) = (longer, read) }
  }

  // In a sound survey, a monument that no parcel lists has a place of its own.
  var places = Set<Point>()
  plan = copy found.plan
  found.unused_monuments.retain(monument => {
    not model.is_on_boundary(plan, monument.at) and places.add(monument.at)
  })

  found
}

// Returns a tangle that's five times as large, with up to four pegs along each side. Some pegs are
// monuments, and a ring may start at any of its corners. If the span is small, many of the tangle's
// own corners are in line too, in one ring and not in the next.
pub fn pegged(span: Int, seed: Int) -> Survey {
  tangled = tangle(span, seed)
  var rng = random.new(seed), plan = copy tangled.plan, pegs = Map<Point, Size?>()
  for edit corner in plan.corners { corner.at = Point { x: 5 * corner.at.x, y: 5 * corner.at.y } }
  for edit parcel in plan.parcels {
    for edit ring in parcel.rings {
      var longer = List<Size>()
      for i, corner in ring {
        longer.push(corner)
        (a, b) = (plan.corners[corner].at, plan.corners[ring[(i + 1) % ring.size]].at)
        for step in 1..5 {
          at = Point { x: a.x + (b.x - a.x) / 5 * step, y: a.y + (b.y - a.y) / 5 * step }
          if not pegs.has(at) {
            pegs[at] = if rng.below(2) == 0 { plan.corners.size } else { none }
            plan.corners.push(Corner { at, is_fixed: pegs[at] is not none and rng.below(10) == 0 })
          }

          if pegs[at] is some(peg) { longer.push(peg) }
        }
      }

      start = rng.below(longer.size)
      ring = longer[start..] + longer[..start]
    }
  }

  read = survey.parse(survey.format(plan)) catch _ { panic("these rings are well formed") }
  unused_monuments = tangled.unused_monuments.map(monument => {
    Monument { ..monument, at: Point { x: 5 * monument.at.x, y: 5 * monument.at.y } }
  })

  Survey { ..read, tolerances: tangled.tolerances, unused_monuments }
}
