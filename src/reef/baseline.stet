// Derives a site's warmest normal month from its own readings in the baseline years.
import time { Date, Month, Year }
import ./average { Average, mean }
import ./logbook { Series }
import ./units { Celsius }

// A month's normal temperature, and the number of logged days that it rests on.
pub data Normal { temperature: Celsius, days: Int }

// One depth's normals, from January on.
pub type Normals = List<Normal> where it.size == 12

// With a month missing there are no normals, since that month might have been the warmest.
pub type Climate = known(Normals) | missing(List<Month>)

// `fewest_days` is the least that any month's normal rests on, at any depth.
pub data Baseline { month: Month, temperature: Celsius, fewest_days: Int }

// A month's normal is the mean of its days in `years`. Each logged day has the same weight.
pub fn climate(series: Series, years: Set<Year>) -> Climate {
  var months = List.filled(12, Average())
  for day, tally in series.days {
    date = Date.from_day_number(day)
    if years.has(date.year) and tally.kept.value() is some(temperature) {
      months[date.month - 1].add(temperature)
    }
  }

  var normals = List<Normal>(), missing = List<Month>()
  for index, month in months {
    match month.value() {
      some(temperature) => normals.push(Normal { temperature, days: month.count })
      none => missing.push(index + 1)
    }
  }

  if missing.is_empty() { :known(normals) } else { :missing(missing) }
}

// A site's normal is the mean of its depths' normals. Pooling their days would let the depth that
// was logged for longest decide it.
pub fn site_normal(depths: [Normals], month: Month) -> Celsius {
  require depths.size > 0

  mean(depths.map(normals => normals[month - 1].temperature))
}

// Of months that tie, the first in the year is named.
pub fn warmest_month(depths: [Normals]) -> Baseline {
  require depths.size > 0
  claim result.temperature == site_normal(depths, result.month)
  claim every month in 1..=12 { site_normal(depths, month) <= result.temperature }

  var warmest: Month = 1
  for month in 2..13 {
    if site_normal(depths, month) > site_normal(depths, warmest) { warmest = month }
  }

  fewest_days = depths.flat_map(normals => normals.map(normal => normal.days)).min()
    else panic("each depth has twelve normals")
  Baseline { month: warmest, temperature: site_normal(depths, warmest), fewest_days }
}

// Counts the blank and implausible readings in `years`.
pub fn set_aside(series: Series, years: Set<Year>) -> Int {
  var count = 0
  for day, tally in series.days {
    if years.has(Date.from_day_number(day).year) { count += tally.set_aside }
  }

  count
}
