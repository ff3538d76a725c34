// Accumulates the warmth above a site's baseline, and bounds it where temperatures are uncertain.
import ./units { Celsius, DegreeDays, Degrees, TemperatureRange }

// The smallest excess that counts. A day that reaches it counts in full.
pub type MinExcess = Degrees where it >= 0, "can't be negative"

// What a day's temperature is measured against.
pub data Gauge { baseline: Celsius, min_excess: MinExcess = 0 }

// The least and the most heat that a window of days may hold.
pub data Bounds { low: DegreeDays, high: DegreeDays }

// A day's heat, in thousandths of a degree-day.
pub spec fn Gauge.excess(self, temperature: Celsius) -> Int {
  above = temperature.units - @baseline.units
  if above >= @min_excess.units { above } else { 0 }
}

// The heat of a run of days, in thousandths of a degree-day.
pub spec fn Gauge.total(self, days: [Celsius]) -> Int { days.sum(day => @excess(day)) }

// Whether `actual` is one way that the uncertain `days` could really have gone.
pub spec fn could_be(days: [TemperatureRange], actual: [Celsius]) -> Bool {
  actual.size == days.size and every i in 0..days.size { days[i].low <= actual[i] <= days[i].high }
}

pub fn Gauge.heat_of_day(self, temperature: Celsius) -> DegreeDays {
  claim result.units == @excess(temperature)
  claim result >= 0

  above = temperature - @baseline
  if above >= @min_excess { DegreeDays.units(above.units) } else { 0 }
}

pub fn Gauge.heat(self, days: [Celsius]) -> DegreeDays {
  claim result.units == @total(days)

  var heat: DegreeDays = 0
  for day in days { heat += @heat_of_day(day) }

  heat
}

pub fn coolest(days: [TemperatureRange]) -> List<Celsius> {
  claim result.size == days.size and every i in 0..days.size { result[i] == days[i].low }

  days.map(day => day.low)
}

pub fn warmest(days: [TemperatureRange]) -> List<Celsius> {
  claim result.size == days.size and every i in 0..days.size { result[i] == days[i].high }

  days.map(day => day.high)
}

// Each bound is the heat of a history that could have happened, so neither could be any tighter.
pub fn Gauge.bounds(self, days: [TemperatureRange]) -> Bounds {
  claim result.low.units == @total(coolest(days)) and result.high.units == @total(warmest(days))

  Bounds { low: @heat(coolest(days)), high: @heat(warmest(days)) }
}

pub proof fn warmer_days_hold_more_heat(gauge: Gauge, cooler: [Celsius], warmer: [Celsius]) {
  require cooler.size == warmer.size, every i in 0..cooler.size { cooler[i] <= warmer[i] }
  claim gauge.total(cooler) <= gauge.total(warmer)

  if cooler.size > 0 {
    warmer_days_hold_more_heat(gauge, cooler[..cooler.size - 1], warmer[..warmer.size - 1])
  }
}

// However cold the other days are, a window holds all the heat of any spell inside it.
pub proof fn cool_days_cancel_nothing(gauge: Gauge, window: [Celsius], from: Int, to: Int) {
  require 0 <= from <= to <= window.size
  claim gauge.heat(window) >= gauge.heat(window[from..to])
}

pub proof fn true_heat_is_within_bounds(gauge: Gauge, days: [TemperatureRange], actual: [Celsius]) {
  require could_be(days, actual)
  claim gauge.bounds(days).low <= gauge.heat(actual) <= gauge.bounds(days).high

  // Any true history lies, day by day, between the coolest one and the warmest.
  warmer_days_hold_more_heat(gauge, coolest(days), actual)
  warmer_days_hold_more_heat(gauge, actual, warmest(days))
}
