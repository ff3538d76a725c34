// Makes up surveys for tests. They're drawn from a seed, since readings that were generated one by
// one would almost never fill the twelve months of a baseline.
import random { Rng }
import time { Date, Year }
import ./assess { Assessment, DepthBand, Policy }
import ./levels { Scale, Threshold }
import ./logbook { Logbook, Reading }
import ./units { Celsius, DegreeWeeks, Depth, TemperatureRange }

pub data Row { site: Text, depth: Depth, date: Date, temperature: Celsius? }

// All that a team supplies.
pub data Survey { rows: List<Row>, plausible: TemperatureRange, policy: Policy, today: Date }

// The library's answer.
pub fn Survey.assessed(self) -> List<Assessment> {
  var logbook = Logbook(@plausible)
  for row in @rows {
    logbook.add(Reading {
      site: row.site,
      depth: row.depth,
      date: row.date,
      temperature: row.temperature,
    })
  }

  assess.sites(logbook, @policy, @today)
}

pub fn shifted(date: Date, days: Int) -> Date { date.plus_days(days) else panic("not a date") }

// In order of text, "10" would come before "9".
const depths: List<Depth> = [2, 9, 10.5]

// Windows that end on these days cross a year's end or a leap day, and some are in baseline years.
const todays: List<Date> = [
  Date { year: 2024, month: 1, day: 2 },
  Date { year: 2024, month: 3, day: 2 },
  Date { year: 2023, month: 12, day: 31 },
  Date { year: 2016, month: 1, day: 3 },
  Date { year: 2016, month: 3, day: 1 },
]

fn pick<T: Copy>(edit rng: Rng, items: [T]) -> T { items[rng.below(items.size)] }

pub fn draw(seed: Int) -> Survey {
  var rng = random.new(seed)

  // No reef is below zero, but the library allows it, and rounding differs there.
  low: Celsius = if rng.chance(0.2) { -9 } else { 20 }
  var survey = Survey {
    rows: [],
    plausible: TemperatureRange { low, high: low + 14 },
    policy: draw_policy(edit rng),
    today: pick(edit rng, todays),
  }

  for site in rng.sample(["Heron", "heron", "Lizard"], rng.between(1, 3)) {
    for depth in rng.sample(depths, rng.between(1, 3)) {
      rows = draw_mooring(edit rng, survey, site, depth)
      survey.rows += rows
    }
  }

  rng.shuffle(edit survey.rows)
  survey
}

fn draw_policy(edit rng: Rng) -> Policy {
  var thresholds = List<Threshold>(), at = 0
  for level in 1..=rng.between(1, 3) {
    at += pick(edit rng, [1, 25, 50, 100, 200])
    thresholds.push(Threshold { name: "alert {level}", at: DegreeWeeks.units(at) })
  }

  ends = [pick(edit rng, depths), pick(edit rng, depths)].sorted()
  Policy {
    baseline_years: Set.of(rng.sample<Year>([2013, 2015, 2016], rng.between(1, 3))),
    scale: Scale(thresholds) catch _ { panic("the thresholds rise") },
    window_days: if rng.chance(0.05) { 84 } else { rng.between(1, 9) },
    min_excess: if rng.chance(0.5) { 0 } else if rng.chance(0.5) { 1 } else { 0.5 },
    depths: if rng.chance(0.3) {
      DepthBand { shallowest: ends[0], deepest: ends[1] }
    } else {
      none
    },
  }
}

// One depth's readings: most months of the baseline years, a few other days, and most recent days.
fn draw_mooring(edit rng: Rng, survey: Survey, site: Str, depth: Depth) -> List<Row> {
  years = survey.policy.baseline_years.keys()
  skipped = if rng.chance(0.25) { rng.between(1, 12) } else { 0 }
  usual = survey.plausible.low.units + 1000 * rng.between(2, 7)
  var readings = List<(Date, Celsius?)>()
  for month in 1..=12 {
    for _ in 0..if month == skipped { 0 } else { rng.between(1, 2) } {
      first = Date { year: pick(edit rng, years), month, day: 1 }
      readings.push((first.with_day(pick(edit rng, [1, 31])), draw_near(edit rng, usual)))
    }
  }

  // These fall on the days above, or on the same days of other years.
  for _ in 0..rng.below(10) {
    first = Date { year: rng.between(2013, 2017), month: pick(edit rng, [1, 2, 12]), day: 1 }
    readings.push((first.with_day(pick(edit rng, [1, 31])), draw_any(edit rng, survey, usual)))
  }

  silence = pick(edit rng, [0.0, 0.0, 0.3, 1.0])
  for ahead in -min(survey.policy.window_days, 12) - 1..=2 {
    for _ in 0..if rng.chance(silence) { 0 } else { rng.between(1, 3) } {
      readings.push((shifted(survey.today, ahead), draw_any(edit rng, survey, usual + 3000)))
    }
  }

  readings.map(((date, temperature)) => Row { site, depth, date, temperature })
}

// Mostly a round number, so that months tie and heat lands exactly on a threshold.
fn draw_near(edit rng: Rng, usual: Int) -> Celsius {
  Celsius.units(
    usual + if rng.chance(0.7) { 500 * rng.between(-4, 4) } else { rng.between(-2000, 2000) }
  )
}

fn draw_any(edit rng: Rng, survey: Survey, usual: Int) -> Celsius? {
  match rng.below(25) {
    0 => none
    1 => survey.plausible.low - 0.001
    2 => survey.plausible.low
    3 => survey.plausible.high
    4 => survey.plausible.high + 0.001
    else => draw_near(edit rng, usual)
  }
}
