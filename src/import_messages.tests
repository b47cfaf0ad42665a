import ./plan { Monument, Side }
import ./survey

// Joining lists nearly every such monument on its side, so few drawings get this far.
test "a monument that no parcel lists is described by its position" {
  plan = survey.parse("corner a 0 0\ncorner b 40 0\ncorner c 0 30\nparcel West: a b c").plan
  stone = Monument { name: "4", at: Point { x: 20_000, y: 0 } }
  fault = layout.Fault.on_side(:monument(stone), Side { from: 0, to: 1, parcel: 0 })
  expect describe(:unsound(fault, plan))
    == "the monument at (20.000, 0.000) lies on a side of parcel West, and can't be joined to it"
}
