// Lays out a site's recent days, with the plausible range standing in for each gap.
import time { DayNumber }
import ./average { mean, mean_of }
import ./heat { coolest, could_be, warmest }
import ./logbook { Series }
import ./units { Celsius, TemperatureRange }

// The upper limit is the span of the calendar, years 0 to 9999.
pub type WindowDays = Int where 1 <= it <= 3_652_425

// The `days` calendar days that end with `today`.
pub data Window { today: DayNumber, days: WindowDays }

pub fn Window.first(self) -> Int { @today - @days + 1 }

// A window may reach back before the calendar starts, where nothing was measured.
fn measured(series: Series, day: Int) -> Celsius? { series.temperature(try DayNumber.of(day)) }

// A depth's temperature on a day, with `gap` standing in if it was silent.
spec fn depth_temperature(series: Series, day: Int, gap: Celsius) -> Celsius {
  known = DayNumber.of(day) else return gap
  series.temperature(known) else gap
}

// The same for a site. Each depth has the same weight.
spec fn site_temperature(depths: [Series], day: Int, gap: Celsius) -> Celsius {
  Celsius.units(
    mean_of(depths.sum(series => depth_temperature(series, day, gap).units), depths.size)
  )
}

fn depth_range(series: Series, day: Int, plausible: TemperatureRange) -> TemperatureRange {
  claim match measured(series, day) {
    some(temperature) => result.low == temperature and result.high == temperature
    none => result == plausible
  }

  if measured(series, day) is some(t) { TemperatureRange.exactly(t) } else { plausible }
}

// A site's temperature is the mean of its depths', so a silent depth widens it by its own share.
fn site_range(depths: [TemperatureRange]) -> TemperatureRange {
  require depths.size > 0

  TemperatureRange { low: mean(coolest(depths)), high: mean(warmest(depths)) }
}

fn day_range(depths: [Series], day: Int, plausible: TemperatureRange) -> TemperatureRange {
  require depths.size > 0

  // The range is no wider than the gaps make it, so a fully measured day is exact.
  claim result.low == site_temperature(depths, day, plausible.low)
  claim result.high == site_temperature(depths, day, plausible.high)

  site_range(depths.map(series => depth_range(series, day, plausible)))
}

// The site's temperature on each of the window's days, oldest first, if every gap held `gap`.
pub spec fn Window.history(self, depths: [Series], gap: Celsius) -> [Celsius] {
  range_list(@today - @days + 1, @today + 1).map(day => site_temperature(depths, day, gap))
}

pub fn Window.temperatures(
  self,
  depths: [Series],
  plausible: TemperatureRange,
) -> List<TemperatureRange> {
  require depths.size > 0

  // Each calendar day is there once, oldest first, whatever was logged on it.
  claim result.size == @days
  claim every age in 0..@days {
    result[@days - 1 - age] == day_range(depths, @today - age, plausible)
  }

  claim result.map(day => day.low) == @history(depths, plausible.low)
  claim result.map(day => day.high) == @history(depths, plausible.high)

  List.filled_by(@days, i => day_range(depths, @first() + i, plausible))
}

spec fn has_gap(depths: [Series], day: Int) -> Bool {
  known = DayNumber.of(day) else return depths.size > 0
  depths.any(series => series.temperature(known) is none)
}

pub spec fn Window.days_with_a_gap(self, depths: [Series]) -> Int {
  range_list(@today - @days + 1, @today + 1).count(day => has_gap(depths, day))
}

// Counts the days on which some depth has no usable reading.
pub fn Window.gap_days(self, depths: [Series]) -> Int {
  claim result == @days_with_a_gap(depths)

  var count = 0
  for day in @first()..=@today {
    if depths.any(series => measured(series, day) is none) { count += 1 }
  }

  count
}

// Counts the blank and implausible readings.
pub fn Window.set_aside(self, depths: [Series]) -> Int {
  var count = 0
  for series in depths {
    for day, tally in series.days {
      if @first() <= day <= @today { count += tally.set_aside }
    }
  }

  count
}

pub proof fn true_mean_is_within_the_site_range(depths: [TemperatureRange], actual: [Celsius]) {
  require depths.size > 0, could_be(depths, actual)
  claim if site_range(depths) returns range and mean(actual) returns truth {
    range.low <= truth <= range.high
  }

  average.warmer_temperatures_have_a_higher_mean(coolest(depths), actual)
  average.warmer_temperatures_have_a_higher_mean(actual, warmest(depths))
}

// Whatever the silent depths really were, the day's range holds the site's true temperature.
pub proof fn silent_depths_hide_nothing(
  depths: [Series],
  day: DayNumber,
  plausible: TemperatureRange,
  actual: [Celsius],
) {
  require 0 < depths.size == actual.size
  require every i in 0..depths.size {
    match depths[i].temperature(day) {
      some(temperature) => actual[i] == temperature
      none => plausible.low <= actual[i] <= plausible.high
    }
  }

  claim if day_range(depths, day, plausible) returns range and mean(actual) returns truth {
    range.low <= truth <= range.high
  }

  true_mean_is_within_the_site_range(
    depths.map(series => depth_range(series, day, plausible)),
    actual,
  )
}

// Whether `truth`, which has each depth's temperature for each of the window's days, agrees with
// what was measured, and is plausible in the gaps.
pub spec fn Window.could_have_been(
  self,
  depths: [Series],
  plausible: TemperatureRange,
  truth: [List<Celsius>],
) -> Bool {
  truth.size == @days and every i, actual in truth {
    could_day_be(depths, @today - @days + 1 + i, plausible, actual)
  }
}

spec fn could_day_be(
  depths: [Series],
  day: Int,
  plausible: TemperatureRange,
  actual: [Celsius],
) -> Bool {
  actual.size == depths.size and every j, series in depths {
    if DayNumber.of(day) is some(known) and series.temperature(known) is some(temperature) {
      actual[j] == temperature
    } else {
      plausible.low <= actual[j] <= plausible.high
    }
  }
}

// The site's true temperature on each day.
pub spec fn true_history(truth: [List<Celsius>]) -> [Celsius] {
  truth.map(actual => true_temperature(actual))
}

spec fn true_temperature(actual: [Celsius]) -> Celsius {
  Celsius.units(mean_of(actual.sum(t => t.units), actual.size))
}

proof fn day_is_between(
  depths: [Series],
  day: Int,
  plausible: TemperatureRange,
  actual: [Celsius],
) {
  require could_day_be(depths, day, plausible, actual)
  claim site_temperature(depths, day, plausible.low)
    <= true_temperature(actual)
    <= site_temperature(depths, day, plausible.high)

  low = depths.sum(series => depth_temperature(series, day, plausible.low).units)
  high = depths.sum(series => depth_temperature(series, day, plausible.high).units)
  total = actual.sum(t => t.units)

  // The true total lies between the other two, and rounding keeps them in order.
  prove low <= total <= high
  average.a_higher_total_has_a_higher_mean(low, total, depths.size)
  average.a_higher_total_has_a_higher_mean(total, high, depths.size)
}

pub proof fn Window.truth_is_between_the_histories(
  self,
  depths: [Series],
  plausible: TemperatureRange,
  truth: [List<Celsius>],
) {
  require @could_have_been(depths, plausible, truth)
  claim every i in 0..@days {
    @history(depths, plausible.low)[i]
      <= true_history(truth)[i]
      <= @history(depths, plausible.high)[i]
  } by {
    day_is_between(depths, @today - @days + 1 + i, plausible, truth[i])
  }
}

pub proof fn Window.without_gaps_there_is_one_history(
  self,
  depths: [Series],
  plausible: TemperatureRange,
) {
  claim if @days_with_a_gap(depths) == 0 {
    @history(depths, plausible.low) == @history(depths, plausible.high)
  }
}
