// Derives a site's warmest normal month from its own readings in the baseline years.
import time { Date, DayNumber, Month, Year }
import ./average { Average, mean, mean_of }
import ./logbook { Series }
import ./units { Celsius }

// A month's normal temperature, and the number of logged days that it rests on.
pub data Normal { temperature: Celsius, days: Int }

// One depth's normals, from January on.
pub type Normals = List<Normal> where it.size == 12

// With a month missing there are no normals, since that month might have been the warmest.
pub type Climate = known(Normals) | missing(List<Month>)

// `fewest_days` is the least that any month's normal rests on, at any depth.
pub data Baseline { month: Month, temperature: Celsius, fewest_days: Int }

// The days of `month` in `years` on which the depth was measured. No day is listed twice.
pub spec fn logged_days(series: Series, years: Set<Year>, month: Int) -> [DayNumber] {
  series.days.keys().filter(day => is_baseline_day(series, years, month, day))
}

spec fn is_baseline_day(series: Series, years: Set<Year>, month: Int, day: DayNumber) -> Bool {
  date = Date.from_day_number(day)
  years.has(date.year) and date.month == month and series.temperature(day) is not none
}

// Each day's one temperature is added once, whatever number of readings it came from.
spec fn total_of(series: Series, days: [DayNumber]) -> Int {
  days.sum(day => series.temperature(day)?.units else 0)
}

// A depth's normal for a month, in thousandths of a degree.
spec fn depth_normal(series: Series, years: Set<Year>, month: Int) -> Int {
  days = logged_days(series, years, month)
  mean_of(total_of(series, days), days.size)
}

spec fn is_normal_of(normal: Normal, series: Series, years: Set<Year>, month: Int) -> Bool {
  normal.temperature.units == depth_normal(series, years, month)
    and normal.days == logged_days(series, years, month).size
}

pub spec fn are_normals_of(normals: Normals, series: Series, years: Set<Year>) -> Bool {
  every i in 0..12 { is_normal_of(normals[i], series, years, i + 1) }
}

pub spec fn has_every_month(series: Series, years: Set<Year>) -> Bool {
  every month in 1..=12 { logged_days(series, years, month).size > 0 }
}

// A month's normal is the mean of its days in `years`. Each logged day has the same weight.
pub fn climate(series: Series, years: Set<Year>) -> Climate {
  claim (result is :known(_)) == has_every_month(series, years)
  claim match result {
    :known(normals) => are_normals_of(normals, series, years)
    :missing(months) => every month: Month {
      months.has(month) == (logged_days(series, years, month).size == 0)
    }
  }

  var normals = List<Normal>(), missing = List<Month>()
  for index, month in monthly_averages(series, years) {
    invariant normals.size + missing.size == index
    invariant every m: Month {
      missing.has(m) == (m <= index and logged_days(series, years, m).size == 0)
    }

    invariant if missing.is_empty() {
      every i in 0..index { is_normal_of(normals[i], series, years, i + 1) }
    }

    match month.value() {
      some(temperature) => normals.push(Normal { temperature, days: month.count })
      none => missing.push(index + 1)
    }
  }

  if missing.is_empty() { :known(normals) } else { :missing(missing) }
}

fn monthly_averages(series: Series, years: Set<Year>) -> List<Average> {
  claim result.size == 12
  claim every i in 0..12 {
    days = logged_days(series, years, i + 1)
    result[i].count == days.size and result[i].total == total_of(series, days)
  }

  var months = List.filled(12, Average())
  for day, tally in series.days {
    invariant every i in 0..12 {
      days = series.days.keys()[..series.days.size - _rest.size()]
        .filter(one => is_baseline_day(series, years, i + 1, one))
      months[i].count == days.size and months[i].total == total_of(series, days)
    }

    date = Date.from_day_number(day)
    if years.has(date.year) and tally.kept.value() is some(temperature) {
      months[date.month - 1].add(temperature)
    }
  }

  months
}

spec fn mean_normal(depths: [Normals], month: Month) -> Int {
  mean_of(depths.sum(normals => normals[month - 1].temperature.units), depths.size)
}

// A site's normal is the mean of its depths' normals. Pooling their days would let the depth that
// was logged for longest decide it.
pub fn site_normal(depths: [Normals], month: Month) -> Celsius {
  require depths.size > 0
  claim result.units == mean_normal(depths, month)

  mean(depths.map(normals => normals[month - 1].temperature))
}

// Of months that tie, the first in the year is named.
pub fn warmest_month(depths: [Normals]) -> Baseline {
  require depths.size > 0
  claim result.temperature.units == mean_normal(depths, result.month)
  claim every month in 1..=12 { mean_normal(depths, month) <= result.temperature.units }
  claim every month in 1..result.month { mean_normal(depths, month) < result.temperature.units }

  var warmest: Month = 1
  for month in 2..13 {
    if site_normal(depths, month) > site_normal(depths, warmest) { warmest = month }
  }

  fewest_days = depths.flat_map(normals => normals.map(normal => normal.days)).min()
    else panic("each depth has twelve normals")
  Baseline { month: warmest, temperature: site_normal(depths, warmest), fewest_days }
}

// A site's normal for a month, in thousandths of a degree, from its depths' own days.
spec fn normal_of(depths: [Series], years: Set<Year>, month: Int) -> Int {
  mean_of(depths.sum(series => depth_normal(series, years, month)), depths.size)
}

// Whether `baseline` is the warmest normal month of these depths, and the first of any that tie.
pub spec fn is_baseline_of(baseline: Baseline, depths: [Series], years: Set<Year>) -> Bool {
  warmest = baseline.temperature.units
  warmest == normal_of(depths, years, baseline.month)
    and every month in 1..=12 { normal_of(depths, years, month) <= warmest }
    and every month in 1..baseline.month { normal_of(depths, years, month) < warmest }
}

pub proof fn normals_agree(normals: [Normals], depths: [Series], years: Set<Year>) {
  require normals.size == depths.size
  require every i in 0..depths.size { are_normals_of(normals[i], depths[i], years) }
  claim every month in 1..=12 {
    mean_normal(normals, month) == normal_of(depths, years, month)
  }
}

// Counts the blank and implausible readings in `years`.
pub fn set_aside(series: Series, years: Set<Year>) -> Int {
  var count = 0
  for day, tally in series.days {
    if years.has(Date.from_day_number(day).year) { count += tally.set_aside }
  }

  count
}

// A month's normal rests on exactly its measured days in the baseline years, each counted once.
pub proof fn each_logged_day_counts_once(
  series: Series,
  years: Set<Year>,
  month: Month,
  date: Date,
) {
  spec day = date.day_number()
  spec counts = years.has(date.year) and date.month == month and series.temperature(day) is not none
  claim logged_days(series, years, month).count_of(day) == if counts { 1 } else { 0 }

  logbook.each_date_has_its_own_day(date)
}
