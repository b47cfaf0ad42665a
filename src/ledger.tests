import ./model
import ./survey
import ./village_helpers

// Makes the moves, and after each one compares the ledger with areas that are worked out afresh.
fn check_moves(surveyed: Plan, moves: [(u8, i8, i8)]) {
  allowed = 50_000
  var ledger = Ledger(surveyed, List.filled(surveyed.parcels.size, i128(allowed)))
  var plan = copy surveyed, levers = List<Lever>()
  for (pick, dx, dy) in moves {
    corner = Int(pick) % plan.corners.size
    ledger.find_levers(corner, edit levers)
    edit at = plan.corners[corner].at
    at = Point { x: at.x + dx, y: at.y + dy }
    ledger.move(corner, at)

    for index, parcel in plan.parcels {
      error = model.area(plan, index) - model.area(surveyed, index)
      expect ledger.balances[index].error == error
      expect ledger.is_over(index) == (error.abs() > allowed)

      own = levers.filter(lever => lever.parcel == index)
      expect own.size == Int(parcel.rings.any(ring => ring.has(corner)))
      for lever in own {
        estimate = lever.squared_error_after(F64(dx), F64(dy)).sqrt() * (F64(allowed) + 0.5)
        expect (estimate - F64(error.abs())).abs() < 0.01
      }
    }
  }
}

test "errors stay exact, and levers predict them" (seed: u32, moves: List<(u8, i8, i8)>) {
  check_moves(village_helpers.tangle(5000, seed).plan, moves)
}

test "a corner that's on both an outline and its hole has one lever" {
  corners = "corner a 0 0\ncorner b 9 0\ncorner c 0 9\ncorner p 3 1\ncorner q 1 3\n"
  check_moves(survey.parse("{corners}parcel x: a b c\nhole a p q").plan, [(0, 7, -3), (3, 1, 1)])
}
