// Collects logger readings, in any order, into one temperature for each site, depth and day.
import time { Date, DayNumber }
import ./average { Average }
import ./units { Celsius, Depth, TemperatureRange }

// `date` is the site's own calendar day. `temperature` is none if the logger gave no usable value.
pub data Reading { site: Str, depth: Depth, date: Date, temperature: Celsius? }

// One depth's readings on one day. `set_aside` counts those that were blank or implausible.
pub data Tally { kept: Average = Average(), set_aside: Int = 0 }

// One depth's tallies, by day.
pub type Series { pub readonly days: Map<DayNumber, Tally> = Map() }

pub data Site { depths: Map<Depth, Series> = Map() }

// Memory grows with the number of days, and not with the number of readings.
pub type Logbook {
  pub readonly plausible: TemperatureRange,
  pub readonly sites: Map<Text, Site> = Map(),
  pub readonly last_date: Date? = none,
}

pub fn Logbook.new(plausible: TemperatureRange) -> Logbook { Logbook { plausible } }

pub fn Logbook.add(edit self, reading: Reading) {
  // An unusable reading still moves the date on, so that a failed logger shows as a gap.
  if @last_date is not some(last) or last < reading.date { @last_date = reading.date }

  edit site = @sites.get_or_insert(reading.site, Site {})
  edit series = site.depths.get_or_insert(reading.depth, Series {})
  series.add(reading.date.day_number(), reading.temperature, @plausible)
}

fn Series.add(edit self, day: DayNumber, temperature: Celsius?, plausible: TemperatureRange) {
  // A reading changes no day but its own, and an implausible one changes no temperature at all.
  claim every other: DayNumber { other == day or @days.get(other) == (old @days).get(other) }
  claim if temperature is not some(t) or t < plausible.low or t > plausible.high {
    @temperature(day) == (old self).temperature(day)
  }

  edit tally = @days.get_or_insert(day, Tally {})
  if temperature is some(t) and plausible.has(t) { tally.kept.add(t) } else { tally.set_aside += 1 }
}

// Returns the mean of the day's plausible readings, or none for a gap.
pub fn Series.temperature(self, day: DayNumber) -> Celsius? {
  tally = try @days.get(day)
  tally.kept.value()
}
