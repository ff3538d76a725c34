// Works out how many more days like today would bring a site to a higher level.
import ./heat { Gauge, coolest, could_be, warmest }
import ./levels { Level, Scale, Verdict, reaches }
import ./units { Celsius, DegreeWeeks, TemperatureRange }

// The days like today that it takes to reach `level`: `soonest` if the gaps were as warm as they
// could be, and `latest` if they were as cool. 0 means that it's reached already, and none that no
// number of days would do.
pub data Rise { level: Level, soonest: Int?, latest: Int? }

// The heat in the window after `more` days like its last one have pushed out as many old ones.
pub spec fn heat_after(gauge: Gauge, window: [Celsius], more: Int) -> Int {
  today = window.last() else return 0
  replaced = max(0, min(more, window.size))
  gauge.total(window[replaced..]) + replaced * gauge.excess(today)
}

// Whether `count` is the fewest days like today that reach `threshold`, or none if no number does.
pub spec fn is_fewest(
  count: Int?,
  gauge: Gauge,
  window: [Celsius],
  threshold: DegreeWeeks,
) -> Bool {
  (count is not some(days)
      or (0 <= days <= window.size and reaches(heat_after(gauge, window, days), threshold)))
    and every sooner: Int {
      if sooner >= 0 and (count is not some(days) or sooner < days) {
        not reaches(heat_after(gauge, window, sooner), threshold)
      }
    }
}

// Whether `rise` has the counts for the coolest and the warmest that the window could have been.
pub spec fn is_rise(
  rise: Rise,
  gauge: Gauge,
  scale: Scale,
  cool: [Celsius],
  warm: [Celsius],
) -> Bool {
  threshold = scale.thresholds.get(rise.level - 1) else return false
  is_fewest(rise.soonest, gauge, warm, threshold.at)
    and is_fewest(rise.latest, gauge, cool, threshold.at)
}

// Returns the fewest days like today, the last in `window`, that bring its heat to `threshold`.
pub fn days_to_reach(gauge: Gauge, window: [Celsius], threshold: DegreeWeeks) -> Int? {
  require window.size > 0
  claim is_fewest(result, gauge, window, threshold)

  today = gauge.heat_of_day(window[window.size - 1])
  var heat = gauge.heat(window)
  for days, oldest in window {
    invariant heat.units == heat_after(gauge, window, days)

    if heat.in_weeks() >= threshold { return days }
    heat += today - gauge.heat_of_day(oldest)
  }

  // Every day in the window is now like today, so further days change nothing.
  if heat.in_weeks() >= threshold { window.size } else { none }
}

pub fn rise_to(level: Level, gauge: Gauge, scale: Scale, days: [TemperatureRange]) -> Rise {
  require days.size > 0, 1 <= level <= scale.thresholds.size
  claim result.level == level
  claim is_rise(result, gauge, scale, days.map(day => day.low), days.map(day => day.high))

  threshold = scale.thresholds[level - 1].at
  Rise {
    level,
    soonest: days_to_reach(gauge, warmest(days), threshold),
    latest: days_to_reach(gauge, coolest(days), threshold),
  }
}

// Returns the rise from each level that the site may be at, apart from the top of the scale.
pub fn rises(verdict: Verdict, gauge: Gauge, scale: Scale, days: [TemperatureRange]) -> List<Rise> {
  require days.size > 0

  // No level in the range is skipped, and each is given the level just above it.
  spec above_last = min(verdict.highest() + 1, scale.thresholds.size)

  claim result.size == max(0, above_last - verdict.lowest())
  claim every i in 0..result.size {
    result[i] == rise_to(verdict.lowest() + i + 1, gauge, scale, days)
  }

  claim every i, rise in result {
    rise.level == verdict.lowest() + i + 1
      and is_rise(rise, gauge, scale, days.map(day => day.low), days.map(day => day.high))
  }

  var found = List<Rise>()
  for level in verdict.lowest()..min(verdict.highest() + 1, scale.thresholds.size) {
    found.push(rise_to(level + 1, gauge, scale, days))
  }

  found
}

// Compares two counts of days, where none stands for never.
pub spec fn is_no_later(first: Int?, second: Int?) -> Bool {
  second is not some(later) or (first is some(earlier) and earlier <= later)
}

pub proof fn warmer_days_stay_warmer(
  gauge: Gauge,
  cooler: [Celsius],
  warmer: [Celsius],
  more: Int,
) {
  require cooler.size == warmer.size, every i in 0..cooler.size { cooler[i] <= warmer[i] }
  claim heat_after(gauge, cooler, more) <= heat_after(gauge, warmer, more)

  replaced = max(0, min(more, cooler.size))
  heat.warmer_days_hold_more_heat(gauge, cooler[replaced..], warmer[replaced..])
}

proof fn warmer_days_get_there_first(
  gauge: Gauge,
  cooler: [Celsius],
  warmer: [Celsius],
  threshold: DegreeWeeks,
) {
  require 0 < cooler.size == warmer.size, every i in 0..cooler.size { cooler[i] <= warmer[i] }
  claim is_no_later(
    days_to_reach(gauge, warmer, threshold),
    days_to_reach(gauge, cooler, threshold),
  )

  if days_to_reach(gauge, cooler, threshold) is some(days) {
    warmer_days_stay_warmer(gauge, cooler, warmer, days)
  }
}

pub proof fn true_count_is_within_the_rise(
  level: Level,
  gauge: Gauge,
  scale: Scale,
  days: [TemperatureRange],
  actual: [Celsius],
) {
  require days.size > 0, 1 <= level <= scale.thresholds.size, could_be(days, actual)

  spec threshold = scale.thresholds[level - 1].at
  spec rise = rise_to(level, gauge, scale, days)
  claim is_no_later(rise.soonest, days_to_reach(gauge, actual, threshold))
  claim is_no_later(days_to_reach(gauge, actual, threshold), rise.latest)

  warmer_days_get_there_first(gauge, actual, warmest(days), threshold)
  warmer_days_get_there_first(gauge, coolest(days), actual, threshold)
}
