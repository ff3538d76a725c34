// A slow, plain model of SPEC.md and NOTES.md. It builds the library's records, so that whole
// answers can be compared, but calls none of its functions. It keeps every reading, goes by
// calendar dates, and counts in thousandths of a degree.
import time { Date, Month }
import ./assess { Assessment, Finding, Gaps, LeftOut, Policy, Reason, Stress }
import ./baseline { Baseline }
import ./heat { Bounds }
import ./levels { Verdict }
import ./outlook { Rise }
import ./surveys { Row, Survey, shifted }
import ./units { Celsius, DegreeDays, Depth, TemperatureRange }

pub fn expected(survey: Survey) -> List<Assessment> {
  var names = survey.rows.map(row => row.site).sorted()
  names.dedup()
  names.map(
    name => expected_site(
      Survey { ..survey, rows: survey.rows.filter(row => row.site == name) },
      name,
    )
  )
}

// From here on, a survey has the rows of one site.
fn expected_site(survey: Survey, name: Str) -> Assessment {
  var all = survey.rows.map(row => row.depth).sorted()
  all.dedup()
  depths = all.filter(depth => reason(survey, depth) is none)
  Assessment {
    site: name,
    finding: if depths.is_empty() { none } else { finding(survey, depths) },
    left_out: all.filter_map(depth => reason(survey, depth)
      .map(reason => LeftOut { depth, reason })),
  }
}

const months: List<Month> = [1, 2, 3, 4, 5, 6, 7, 8, 9, 10, 11, 12]

fn reason(survey: Survey, depth: Depth) -> Reason? {
  if survey.policy.depths is some(band) and (depth < band.shallowest or depth > band.deepest) {
    return :outside_band
  }

  missing = months.filter(month => baseline_days(survey, depth, month).is_empty())
  unusable = survey.rows.filter(row => row.depth == depth and usable(survey, row) is none)
  set_aside = unusable.count(row => survey.policy.baseline_years.has(row.date.year))
  if missing.is_empty() { none } else { :missing_months(missing, set_aside) }
}

fn usable(survey: Survey, row: Row) -> Int? {
  temperature = try row.temperature
  if temperature < survey.plausible.low or temperature > survey.plausible.high { return none }
  temperature.units
}

// Rounds to the nearest, and a tie goes up.
fn mean(values: [Int]) -> Int { (2 * values.sum() + values.size).floor_div(2 * values.size) }

fn day_mean(survey: Survey, depth: Depth, date: Date) -> Int? {
  values = survey.rows.filter_map(row => {
    if row.depth == depth and row.date == date { usable(survey, row) } else { none }
  })

  if values.is_empty() { none } else { mean(values) }
}

fn baseline_days(survey: Survey, depth: Depth, month: Month) -> List<Int> {
  var dates = List<Date>()
  for row in survey.rows {
    if row.date.month == month and survey.policy.baseline_years.has(row.date.year) {
      _ = dates.push_unique(row.date)
    }
  }

  dates.filter_map(date => day_mean(survey, depth, date))
}

fn warmest_month(survey: Survey, depths: [Depth]) -> Baseline {
  days = months.map(month => depths.map(depth => baseline_days(survey, depth, month)))
  normals = days.map(by_depth => mean(by_depth.map(values => mean(values))))
  first = normals.find_where(normal => normals.all(other => other <= normal)) else panic("no month")
  fewest_days = days.flat_map(by_depth => by_depth.map(values => values.size)).sorted()[0]
  Baseline { month: months[first], temperature: Celsius.units(normals[first]), fewest_days }
}

fn finding(survey: Survey, depths: [Depth]) -> Finding {
  dates = shifted(survey.today, 1 - survey.policy.window_days).through(survey.today)
  measured = dates.map(date => depths.map(depth => day_mean(survey, depth, date)))
  coolest = measured.map(day => mean(day.map(value => value else survey.plausible.low.units)))
  warmest = measured.map(day => mean(day.map(value => value else survey.plausible.high.units)))
  unusable = survey.rows.filter(row => depths.has(row.depth) and usable(survey, row) is none)
  baseline = warmest_month(survey, depths)
  Finding {
    depths,
    baseline,
    stress: Judge { policy: survey.policy, baseline: baseline.temperature.units }.stress(
      coolest, warmest,
    ),
    gaps: Gaps {
      days: measured.count(day => day.any(value => value is none)),
      set_aside_in_window: unusable.count(row => dates.has(row.date)),
      set_aside_in_baseline: unusable.count(row => survey.policy.baseline_years.has(row.date.year)),
    },
  }
}

data Judge { policy: Policy, baseline: Int }

fn Judge.heat(self, days: [Int]) -> Int {
  days.map(day => day - @baseline).filter(above => above >= @policy.min_excess.units).sum()
}

fn Judge.level(self, days: [Int]) -> Int {
  @policy.scale.thresholds.count(threshold => 100 * @heat(days) >= 7 * 1000 * threshold.at.units)
}

// Lives through days like the last one, until well after the window is full of them.
fn Judge.days_to(self, level: Int, days: [Int]) -> Int? {
  future = days + List.filled(2 * days.size, days[days.size - 1])
  for ahead in 0..=2 * days.size {
    if @level(future[ahead..ahead + days.size]) >= level { return ahead }
  }

  none
}

fn Judge.stress(self, coolest: [Int], warmest: [Int]) -> Stress {
  low = @level(coolest)
  high = @level(warmest)
  var rises = List<Rise>()
  for level in 1..=@policy.scale.thresholds.size {
    if low <= level - 1 <= high {
      rises.push(Rise {
        level,
        soonest: @days_to(level, warmest),
        latest: @days_to(level, coolest),
      })
    }
  }

  Stress {
    heat: Bounds { low: DegreeDays.units(@heat(coolest)), high: DegreeDays.units(@heat(warmest)) },
    verdict: if low == high { Verdict.single(low) } else { Verdict.range(low, high) },
    today: TemperatureRange {
      low: Celsius.units(coolest[coolest.size - 1]),
      high: Celsius.units(warmest[warmest.size - 1]),
    },
    rises,
  }
}
