// Keeps each parcel's exact area error up to date as corners move.
//
// While a corner's two neighbors on a ring stay put, the ring's area is linear in that corner's
// position. So a move costs two products for each parcel that meets there.
import ./geometry { Area, Point, turn }
import ./plan { Plan, next_in, previous_in }

pub type Ledger {
  pub readonly positions: List<Point>,
  balances: List<Balance>,

  // Corner c's uses are those from first_use[c] up to first_use[c + 1].
  first_use: List<Size>,
  uses: List<Use>,
}

type Balance { error: Area = 0, allowed: Area }

// A ring's passage through a corner.
type Use { parcel: Size, previous: Size, next: Size }

// A parcel's error, and how that changes for each millimeter that one corner moves. They're
// estimates, as shares of its allowance, so the parcel is within that from -1 to 1.
pub data Lever { parcel: Size, error: F64, per_x: F64, per_y: F64 }

// Every corner starts where it was surveyed.
pub fn Ledger.new(plan: Plan, allowed_errors: [Area]) -> Ledger {
  var first_use: List<Size> = List.filled(plan.corners.size + 1, 0)
  for parcel in plan.parcels {
    for ring in parcel.rings {
      for corner in ring { first_use[corner] += 1 }
    }
  }

  for i in 1..first_use.size { first_use[i] += first_use[i - 1] }

  var uses = List.filled(first_use[plan.corners.size], Use { parcel: 0, previous: 0, next: 0 })
  for index, parcel in plan.parcels {
    for ring in parcel.rings {
      for i, corner in ring {
        first_use[corner] -= 1
        uses[first_use[corner]] = Use {
          parcel: index,
          previous: previous_in(ring, i),
          next: next_in(ring, i),
        }
      }
    }
  }

  Ledger {
    positions: plan.corners.map(corner => corner.at),
    balances: allowed_errors.map(allowed => Balance { allowed }),
    first_use,
    uses,
  }
}

pub fn Ledger.is_over(self, parcel: Size) -> Bool {
  @balances[parcel].error.abs() > @balances[parcel].allowed
}

pub fn Ledger.move(edit self, corner: Size, to: Point) {
  from = @positions[corner]
  if to == from { return }
  for use in @uses[@first_use[corner]..@first_use[corner + 1]] {
    (previous, next) = (@positions[use.previous], @positions[use.next])
    @balances[use.parcel].error += turn(previous, to, next) - turn(previous, from, next)
  }

  @positions[corner] = to
}

// Replaces `levers` with one for each parcel that meets at this corner.
pub fn Ledger.find_levers(self, corner: Size, edit levers: List<Lever>) {
  levers.clear()
  for use in @uses[@first_use[corner]..@first_use[corner + 1]] {
    balance = @balances[use.parcel]

    // Errors are whole numbers, so the half changes no verdict, and it avoids dividing by zero.
    scale = 1.0 / (F64(balance.allowed) + 0.5)

    // A hole can share a corner with its outline. Then the parcel's two uses are adjacent.
    if levers.last()?.parcel != use.parcel {
      levers.push(Lever {
        parcel: use.parcel,
        error: F64(balance.error) * scale,
        per_x: 0.0,
        per_y: 0.0,
      })
    }

    (previous, next) = (@positions[use.previous], @positions[use.next])
    edit lever = levers[levers.size - 1]
    lever.per_x += F64(next.y - previous.y) * scale
    lever.per_y += F64(previous.x - next.x) * scale
  }
}

// Returns the square of the error after the corner moves this far.
pub fn Lever.squared_error_after(self, dx: F64, dy: F64) -> F64 {
  error = @error + @per_x * dx + @per_y * dy
  error * error
}
