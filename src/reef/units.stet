// The quantities that the library works in. All are exact decimals, so that no level depends on
// floating-point error.

// A difference between temperatures, in °C.
pub type Degrees = Decimal(3)

// A water temperature. No sea is outside this range.
pub type Celsius = Degrees where -100 <= it <= 100

// Accumulated heat: one degree of excess for one day.
pub type DegreeDays = Decimal(3)

// Heat as teams state it: one degree of excess for seven days.
pub type DegreeWeeks = Decimal(2)

// What is known of a temperature. The two ends are equal when nothing is missing.
pub data TemperatureRange { low: Celsius, high: Celsius }
  where low <= high, "the low temperature is above the high one"

pub fn TemperatureRange.exactly(temperature: Celsius) -> TemperatureRange {
  TemperatureRange { low: temperature, high: temperature }
}

pub fn TemperatureRange.has(self, temperature: Celsius) -> Bool { @low <= temperature <= @high }

// Rounds down, so that heat never reads as a threshold that it hasn't reached.
pub fn DegreeDays.in_weeks(self) -> DegreeWeeks {
  claim 70 * result.units <= @units < 70 * (result.units + 1)

  DegreeWeeks.units(@units.floor_div(70))
}

expect DegreeDays(28).in_weeks() == 4
expect DegreeDays.units(27_999).in_weeks() == 3.99

// Metres below the surface.
pub type Depth = Metres where it >= 0, "can't be negative"
pub type Metres = Decimal(3)
