// Collects logger readings, in any order, into one temperature for each site, depth and day.
import time { Date, DayNumber }
import ./average { Average, is_mean }
import ./units { Celsius, Depth, TemperatureRange }

// `date` is the site's own calendar day. `temperature` is none if the logger gave no usable value.
pub data Reading { site: Str, depth: Depth, date: Date, temperature: Celsius? }

// One depth's readings on one day. `set_aside` counts those that were blank or implausible.
pub data Tally { kept: Average = Average(), set_aside: Int = 0 }

// One depth's tallies, by day.
pub type Series { pub readonly days: Map<DayNumber, Tally> = Map() }

pub data Site { depths: Map<Depth, Series> = Map() }

// Memory grows with the number of days, and not with the number of readings.
pub type Logbook {
  pub readonly plausible: TemperatureRange,
  pub readonly sites: Map<Text, Site> = Map(),
  pub readonly last_date: Date? = none,
  // Every reading that was added. Only proofs have this, so it takes no memory.
  pub readonly readings: ProofOnly<List<Reading>> = proof_only([]),
}
  // A day's tally has each reading for its own site, depth and day once, and no others.
  claim every slot: Slot {
    is_tally_of(slot.tally(@sites), slot.logged(@readings), @plausible)
  }
  // No site or depth is lost or made up, even if none of its readings was usable.
  claim every name: Text { @sites.has(name) == @readings.any(one => one.site == name) }
  claim every name: Text, depth: Depth {
    (@sites.get(name) is some(site) and site.depths.has(depth))
      == @readings.any(one => one.site == name and one.depth == depth)
  }

// One day at one depth of one site.
pub spec data Slot { site: Str, depth: Depth, day: DayNumber }

spec fn Slot.has(self, reading: Reading) -> Bool {
  reading.site == @site and reading.depth == @depth and reading.date.day_number() == @day
}

pub spec fn Slot.logged(self, readings: [Reading]) -> [Celsius?] {
  readings.filter(reading => @has(reading)).map(reading => reading.temperature)
}

spec fn Slot.tally(self, sites: Map<Text, Site>) -> Tally {
  site = sites.get(@site) else return Tally {}
  series = site.depths.get(@depth) else return Tally {}
  series.tally(@day)
}

pub spec fn Site.series(self, depth: Depth) -> Series { @depths.get(depth) else Series {} }

spec fn Series.tally(self, day: DayNumber) -> Tally { @days.get(day) else Tally {} }

// The plausible ones among `values`, in thousandths of a degree.
pub spec fn usable(values: [Celsius?], plausible: TemperatureRange) -> [Int] {
  values
    .filter(value => value is some(t) and plausible.low <= t <= plausible.high)
    .map(value => value?.units else 0)
}

spec fn is_tally_of(tally: Tally, values: [Celsius?], plausible: TemperatureRange) -> Bool {
  kept = usable(values, plausible)
  tally.kept.count == kept.size
    and tally.kept.total == kept.sum()
    and tally.set_aside == values.size - kept.size
}

pub fn Logbook.new(plausible: TemperatureRange) -> Logbook {
  claim result.plausible == plausible and result.readings.size == 0 and result.last_date is none

  Logbook { plausible }
}

pub fn Logbook.add(edit self, reading: Reading) {
  claim @readings == old @readings + [reading] and @plausible == old @plausible
  claim @last_date
    == if old @last_date is some(last) and reading.date < last { last } else { reading.date }

  spec before = self
  @readings = proof_only(@readings + [reading])

  // An unusable reading still moves the date on, so that a failed logger shows as a gap.
  if @last_date is not some(last) or last < reading.date { @last_date = reading.date }

  edit site = @sites.get_or_insert(reading.site, Site {})
  edit series = site.depths.get_or_insert(reading.depth, Series {})
  series.add(reading.date.day_number(), reading.temperature, @plausible)

  prove every slot: Slot {
    is_tally_of(slot.tally(@sites), slot.logged(@readings), @plausible)
  } by {
    tally_keeps_up(
      slot,
      slot.tally(before.sites),
      slot.tally(@sites),
      before.readings,
      reading,
      @plausible,
    )
  }
}

fn Series.add(edit self, day: DayNumber, temperature: Celsius?, plausible: TemperatureRange) {
  claim @tally(day).follows((old self).tally(day), temperature, plausible)

  // A reading changes no day but its own, and an implausible one changes no temperature at all.
  claim every other: DayNumber { other == day or @days.get(other) == (old @days).get(other) }
  claim if temperature is not some(t) or t < plausible.low or t > plausible.high {
    @temperature(day) == (old self).temperature(day)
  }

  edit tally = @days.get_or_insert(day, Tally {})
  if temperature is some(t) and plausible.has(t) { tally.kept.add(t) } else { tally.set_aside += 1 }
}

// Returns the mean of the day's plausible readings, or none for a gap.
pub fn Series.temperature(self, day: DayNumber) -> Celsius? {
  tally = try @days.get(day)
  tally.kept.value()
}

// Whether this tally is `before` with one more value.
spec fn Tally.follows(self, before: Tally, value: Celsius?, plausible: TemperatureRange) -> Bool {
  if value is some(t) and plausible.low <= t <= plausible.high {
    @kept.total == before.kept.total + t.units
      and @kept.count == before.kept.count + 1
      and @set_aside == before.set_aside
  } else {
    @kept == before.kept and @set_aside == before.set_aside + 1
  }
}

proof fn tally_keeps_up(
  slot: Slot,
  before: Tally,
  after: Tally,
  readings: [Reading],
  reading: Reading,
  plausible: TemperatureRange,
) {
  require is_tally_of(before, slot.logged(readings), plausible)
  require if slot.has(reading) {
    after.follows(before, reading.temperature, plausible)
  } else {
    after == before
  }

  claim is_tally_of(after, slot.logged(readings + [reading]), plausible)
}

// However many readings a day had, its one temperature is the mean of its own plausible ones.
pub proof fn a_day_is_the_mean_of_its_own_readings(
  logbook: Logbook,
  site: Text,
  depth: Depth,
  day: DayNumber,
) {
  require logbook.sites.has(site), logbook.sites[site].depths.has(depth)

  spec values = usable(Slot { site, depth, day }.logged(logbook.readings), logbook.plausible)
  claim match logbook.sites[site].depths[depth].temperature(day) {
    some(temperature) => is_mean(temperature, values.sum(), values.size)
    none => values.size == 0
  }
}

// Readings are filed by day number, so two dates mustn't share one.
pub proof fn each_date_has_its_own_day(date: Date) {
  claim Date.from_day_number(date.day_number()) == date
}

pub proof fn Logbook.only_a_plausible_reading_measures_a_day(
  self,
  site: Text,
  depth: Depth,
  day: DayNumber,
) {
  require @sites.has(site), @sites[site].depths.has(depth)
  claim (@sites[site].depths[depth].temperature(day) is not none) == any one in @readings {
    one.site == site
      and one.depth == depth
      and one.date.day_number() == day
      and one.temperature is some(t)
      and @plausible.low <= t <= @plausible.high
  }

  usable_is_found(Slot { site, depth, day }, @readings, @plausible)
}

proof fn usable_is_found(slot: Slot, readings: [Reading], plausible: TemperatureRange) {
  claim (usable(slot.logged(readings), plausible).size > 0) == any one in readings {
    slot.has(one) and one.temperature is some(t) and plausible.low <= t <= plausible.high
  }
}
