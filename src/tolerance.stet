// How much area a parcel may gain or lose.
import ./geometry { Area }

pub type SixPlaces = Decimal(6)
pub type Percent = SixPlaces where 0 <= it <= 100
pub type SquareMeters = SixPlaces where it >= 0

pub type Tolerance = percent(Percent) | square_meters(SquareMeters)

pub Tolerance is Shown {
  fn text(self) -> Text {
    match self {
      :percent(share) => "{share.text().without_trailing_zeros()}%"
      :square_meters(area) => "{area.text().without_trailing_zeros()}m2"
    }
  }
}

pub Tolerance is FromText {
  misfit = "must be a share up to 100%, such as 0.1%, or an area, such as 2.5m2"

  fn read(text: Str) -> Tolerance? {
    claim if result is some(tolerance) { tolerance.is_written_as(text) }

    if text.strip_suffix("%") is some(number) {
      return :percent(try Percent.of(try SixPlaces.read(number)))
    }

    :square_meters(try SquareMeters.of(try SixPlaces.read(try text.strip_suffix("m2"))))
  }
}

pub spec fn Tolerance.is_written_as(self, text: [u8]) -> Bool {
  match self {
    :percent(share) => text.ends_with("%") and is_number(text[..text.size - 1], share)
    :square_meters(area) => text.ends_with("m2") and is_number(text[..text.size - 2], area)
  }
}

spec fn is_number(text: [u8], number: SixPlaces) -> Bool {
  text.size <= 1 << 48 and is_utf8(text) and SixPlaces.read(text) == number
}

// Returns the largest error that a parcel of this area may have.
pub fn Tolerance.allowed_error(self, area: Area) -> Area {
  require area >= 0
  claim @permits(result, area) and not @permits(result + 1, area)

  // Leaving a parcel as it was is always allowed.
  claim result >= 0

  match self {
    :percent(share) => area * share.units / 100_000_000
    :square_meters(limit) => 2 * i128(limit.units)
  }
}

// Whether a parcel of this area may gain or lose this much. There's no division, so no rounding.
pub spec fn Tolerance.permits(self, error: Int, area: Int) -> Bool {
  match self {
    :percent(share) => max(error, -error) * 100 * 1_000_000 <= area * share.units
    :square_meters(limit) => max(error, -error) <= 2 * limit.units
  }
}

test "an allowance is rounded down" {
  hectare = 2 * 10_000 * 1_000_000
  expect Tolerance.percent(0.1).allowed_error(hectare) == hectare / 1000
  expect Tolerance.percent(0.1).allowed_error(1999) == 1
  expect Tolerance.square_meters(10).allowed_error(hectare) == hectare / 1000
}

test "a tolerance needs its unit, and has to be in range" {
  expect Tolerance.read("0.05%") == :percent(0.05)
  expect Tolerance.read("0m2") == :square_meters(0)
  expect Tolerance.read(each("", "1", "%", "-1%", "101%", "-1m2", "0.0000001%", "1 m2")) is none
}

test "a tolerance reads back as it's printed" (tolerance: Tolerance) {
  expect Tolerance.read("{tolerance}") == tolerance
}
