// Searches for grid positions that keep every parcel within its allowed error.
//
// Each corner starts at the nearest point of a grid that suits its parcels. Then each parcel that's
// over its allowance takes turns to move its corners, each to the point that's best for all the
// parcels that meet there. A parcel counts for more with each turn that it needs, so its neighbors
// come to take on its error, and pass it on to parcels that have room. A parcel that still needs
// too many turns gets finer grids. Once none is over, corners go back to coarser grids where they
// can, and even out the errors that are left.
//
// The search always ends, because below the finest grid a corner is pinned where it was surveyed,
// and a parcel whose corners are all pinned has no error. Floats only rank the candidates. Whether
// a parcel is over is always decided exactly.
import ./geometry { Area, Distance, Point }
import ./grid {
  Candidates, Level, PerCandidate, candidate_count, level_of, max_level, per_candidate,
}
import ./ledger { Ledger, Lever }
import ./plan { Corner, Monument, Parcel, Plan, next_in, previous_in }
import ./reach { reaches }

// These were tuned on generated villages. They affect the map's size and the time, but no promise.
const turns_per_grid = 24
const weight_per_turn = 0.3
const cost_of_being_over = 10.0
const cost_of_error_within = 0.3
const polishing_passes = 2

// Where a corner may go. It has no level once it's pinned.
type Freedom { home: Point, reach: Distance, level: Level? = none }

type Search {
  parcels: [Parcel],
  freedoms: List<Freedom>,
  ledger: Ledger,
  turns: List<Int>,  // For each parcel, how many it has had since its grids were last refined.
  levers: List<Lever> = [],  // Those of the corner that's being moved.
}

// The plan's layout has to be sound. No boundary is moved onto or past any of the monuments.
pub fn round(
  plan: Plan,
  monuments: [Monument],
  allowed_errors: [Area],
  max_shift: Distance,
) -> Plan {
  reach = reaches(plan, monuments, max_shift)
  var search = Search {
    parcels: plan.parcels,
    freedoms: List.filled_by(reach.size, i => Freedom {
      home: plan.corners[i].at,
      reach: reach[i],
    }),
    ledger: Ledger(plan, allowed_errors),
    turns: List.filled(plan.parcels.size, 0),
  }

  coarsest = u64(max_shift).bit_width()
  for corner in 0..plan.corners.size { search.start(corner, coarsest) }
  search.balance()
  for _ in 0..polishing_passes {
    for corner in 0..plan.corners.size { search.polish(corner, coarsest) }
  }

  corners = List.filled_by(plan.corners.size, i => {
    Corner { ..plan.corners[i], at: search.ledger.positions[i] }
  })

  Plan { corners, parcels: plan.parcels }
}

// Starts a corner on a grid where one step changes no parcel by much more than one allowance for
// each of that parcel's corners. The more corners a parcel has, the more ways their errors can
// cancel.
fn Search.start(edit self, corner: Size, coarsest: Level) {
  Freedom { home, reach, .. } = @freedoms[corner]
  if reach == 0 { return }

  @ledger.find_levers(corner, edit @levers)
  var step = F64.infinity()
  for lever in @levers {
    corner_count = F64(@parcels[lever.parcel].rings[0].size)
    step = min(step, corner_count / (lever.per_x.abs() + lever.per_y.abs()))
  }

  first_level = min(u64(step.to_int_clamped(0, 1 << max_level)).bit_width(), coarsest)
  for level in reverse 0..=first_level {
    candidates = Candidates(home, reach, level)
    (dx, dy) = candidates.offsets_from(home)
    nearest = candidates.cheapest(per_candidate(i => dx[i] * dx[i] + dy[i] * dy[i])) else continue
    @ledger.move(corner, nearest)
    @freedoms[corner].level = level
    return
  }
}

// Works in rounds until no parcel is over. In a round, each corner moves at most once.
fn Search.balance(edit self) {
  var waiting = Waiting { parcels: [], is_listed: List.filled(@parcels.size, false) }
  for parcel in 0..@parcels.size { waiting.add_if_over(parcel, @ledger) }

  var round = 0, last_moved = List.filled(@freedoms.size, 0)
  while not waiting.parcels.is_empty() {
    round += 1
    waiting.parcels.sort_by_int(parcel => parcel)  // This keeps memory access nearly in order.
    for parcel in replace(edit waiting.parcels, []) {
      if @ledger.is_over(parcel) { @count_turn(parcel) }
      for ring in @parcels[parcel].rings {
        for corner in ring {
          if not @ledger.is_over(parcel) { break }
          if replace(edit last_moved[corner], round) == round { continue }
          @move_to_best(corner)
          for lever in @levers { waiting.add_if_over(lever.parcel, @ledger) }
        }
      }

      waiting.is_listed[parcel] = false
      waiting.add_if_over(parcel, @ledger)
    }
  }
}

// The parcels for the next round. One that has yet to finish its turn in this round is still
// listed.
type Waiting { parcels: List<Size>, is_listed: List<Bool> }

fn Waiting.add_if_over(edit self, parcel: Size, ledger: Ledger) {
  if @is_listed[parcel] or not ledger.is_over(parcel) { return }
  @is_listed[parcel] = true
  @parcels.push(parcel)
}

fn Search.count_turn(edit self, parcel: Size) {
  @turns[parcel] += 1
  if @turns[parcel] == turns_per_grid {
    @turns[parcel] = 0
    @refine(parcel)
  }
}

simd fn Search.move_to_best(edit self, corner: Size) {
  @ledger.find_levers(corner, edit @levers)
  Freedom { home, reach, level } = @freedoms[corner]
  grid = level else return @ledger.move(corner, home)
  candidates = Candidates(home, reach, grid)
  (dx, dy) = candidates.offsets_from(@ledger.positions[corner])
  var costs = [0.0; candidate_count]
  for lever in @levers {
    weight = 1.0 + weight_per_turn * F64(@turns[lever.parcel])
    for i in 0..candidate_count {
      square = lever.squared_error_after(dx[i], dy[i])
      over = weight * (cost_of_being_over - 1.0 + square)
      costs[i] += if square > 1.0 { over } else { cost_of_error_within * square }
    }
  }

  best = candidates.cheapest(costs)
    else panic("a corner's first grid had a point in reach, so every finer one does")
  @ledger.move(corner, best)
}

// Halves the grid step of the corners whose steps change this parcel's area the most.
fn Search.refine(edit self, parcel: Size) {
  var effects = List<(Size, i128)>()
  for ring in @parcels[parcel].rings {
    for i, corner in ring {
      level = @freedoms[corner].level else continue
      (previous, next) = (@freedoms[previous_in(ring, i)].home, @freedoms[next_in(ring, i)].home)
      span = (next.x - previous.x).abs() + (next.y - previous.y).abs()
      effects.push((corner, i128(span) * (1 << level)))
    }
  }

  largest = effects.map(((_, effect)) => effect).max() else return
  for (corner, effect) in effects {
    edit level = @freedoms[corner].level
    if 2 * effect > largest and level is some(coarser) { level = Level.of(coarser - 1) }
  }
}

// Moves a corner to the coarsest grid on which its parcels all stay within their allowances, and
// there to the point where their errors are least.
fn Search.polish(edit self, corner: Size, coarsest: Level) {
  Freedom { home, reach, .. } = @freedoms[corner]
  if reach == 0 { return }

  @ledger.find_levers(corner, edit @levers)
  now = @ledger.positions[corner]
  level_now = min(level_of(now), coarsest)
  for level in reverse level_now..=coarsest {
    candidates = Candidates(home, reach, level)
    limit = if level > level_now {
      F64.infinity()
    } else {
      @levers.sum(lever => lever.squared_error_after(0.0, 0.0))
    }

    best = candidates.cheapest(squared_errors(@levers, candidates, now), limit) else continue

    // The levers are only estimates, so the ledger has the last word.
    @ledger.move(corner, best)
    if not @levers.any(lever => @ledger.is_over(lever.parcel)) { return }
    @ledger.move(corner, now)
  }
}

// The sum is infinite for a candidate that would put a parcel over its allowance.
simd fn squared_errors(levers: [Lever], candidates: Candidates, now: Point) -> PerCandidate {
  (dx, dy) = candidates.offsets_from(now)
  var sums = [0.0; candidate_count]
  for lever in levers {
    for i in 0..candidate_count {
      square = lever.squared_error_after(dx[i], dy[i])
      sums[i] += if square > 1.0 { F64.infinity() } else { square }
    }
  }

  sums
}
