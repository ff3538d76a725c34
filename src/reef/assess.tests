import ./levels { Threshold }
import ./logbook { Reading }

fn date_of(year: Int, month: Int, day: Int) -> Date {
  Date.of(year, month, day) else panic("not a date")
}

fn policy_of(window_days: WindowDays, min_excess: MinExcess = 0) -> Policy {
  scale = Scale([
    Threshold { name: "a", at: 0.5 },
    Threshold { name: "b", at: 1 },
    Threshold { name: "c", at: 2 },
  ])
  Policy { baseline_years: Set.of([2015]), scale, window_days, min_excess }
}

fn empty_logbook() -> Logbook { Logbook(TemperatureRange { low: 20, high: 34 }) }

// Logs 2015, with February as its warmest month.
fn Logbook.add_baseline(edit self, name: Str, depth: Depth, february: Celsius) {
  for month in 1..=12 {
    temperature: Celsius = if month == 2 { february } else { 24 }
    @add(Reading { site: name, depth, date: date_of(2015, month, 15), temperature })
  }
}

fn Logbook.add_in_march(edit self, name: Str, depth: Depth, day: Int, temperature: Celsius?) {
  @add(Reading { site: name, depth, date: date_of(2024, 3, day), temperature })
}

test "the same water stresses a site that is used to cooler summers" {
  var logbook = empty_logbook()
  logbook.add_baseline("south", 2, 26)
  logbook.add_baseline("north", 2, 30)
  for name in ["south", "north"] { logbook.add_in_march(name, 2, 1, 30) }

  found = sites(logbook, policy_of(1), date_of(2024, 3, 1))
  expect found.map(one => one.site) == ["north", "south"]
  expect found[0].finding?.stress.verdict == :single(0)
  expect found[1].finding?.stress.verdict == :single(1)
}

test "a depth without a full baseline is named and takes no part" {
  var logbook = empty_logbook()
  logbook.add_baseline("old", 2, 28)
  logbook.add_in_march("old", 2, 1, 32)
  for name in ["old", "new"] { logbook.add_in_march(name, 20, 1, 22) }

  found = sites(logbook, policy_of(1), date_of(2024, 3, 1))
  left_out = [
    LeftOut { depth: 20, reason: :missing_months([1, 2, 3, 4, 5, 6, 7, 8, 9, 10, 11, 12]) },
  ]
  expect found[0].finding is none and found[0].left_out == left_out
  expect found[1].finding?.stress.heat == Bounds { low: 4, high: 4 }
    and found[1].left_out == left_out
}

test "a retired depth keeps the level uncertain until the band leaves it out" {
  var logbook = empty_logbook()
  logbook.add_baseline("a", 2, 28)
  logbook.add_baseline("a", 9, 26)
  logbook.add_in_march("a", 2, 1, 32)
  today = date_of(2024, 3, 1)
  expect sites(logbook, policy_of(1), today)[0].finding?.stress.verdict == :range(0, 1)

  shallow = Policy { ..policy_of(1), depths: DepthBand { shallowest: 2, deepest: 2 } }
  found = sites(logbook, shallow, today)[0]
  expect found.finding?.baseline.temperature == 28 and found.finding?.stress.verdict == :single(1)
  expect found.left_out == [LeftOut { depth: 9, reason: :outside_band }]
}

test "a site that has fallen silent may be at any level" {
  var logbook = empty_logbook()
  logbook.add_baseline("a", 2, 28)
  logbook.add(Reading { site: "a", depth: 2, date: date_of(2015, 1, 1), temperature: 50 })
  finding =
    sites(logbook, policy_of(84), date_of(9999, 12, 31))[0].finding else panic("no baseline")
  expect finding.stress.verdict == :range(0, 3)
  expect finding.gaps == Gaps { days: 84, set_aside_in_window: 0, set_aside_in_baseline: 1 }
}

// What follows is a slow model of the spec, in thousandths of a degree. It calls none of the
// library.
type MarchDay = Int where 1 <= it <= 6
type ShortWindow = Int where 1 <= it <= 5
type Thousandths = Int where 26_000 <= it <= 35_000
data Sample { is_deep: Bool, day: MarchDay, value: Thousandths? }

fn model_mean(values: [Int]) -> Int { (values.sum() * 10 / values.size + 5) / 10 }

fn model_day(samples: [Sample], day: Int, gap: Int) -> Int {
  model_mean([false, true].map(is_deep => {
    values =
      samples.filter(one => one.is_deep == is_deep and one.day == day).filter_map(one => one.value)
    kept: List<Int> = values.filter(value => value <= 34_000).map(value => Int(value))
    if kept.is_empty() { gap } else { model_mean(kept) }
  }))
}

data Model { samples: List<Sample>, size: Int, min_excess: Int }

// The heat `ahead` days after 5 March, with `gap` in every gap. The baseline is 27.5.
fn Model.heat(self, gap: Int, ahead: Int) -> Int {
  var total = 0
  for day in 6 + ahead - @size..=5 + ahead {
    above = model_day(@samples, min(day, 5), gap) - 27_500
    if above >= @min_excess { total += above }
  }

  total
}

fn Model.level(self, gap: Int, ahead: Int) -> Int {
  total = @heat(gap, ahead)
  [3500, 7000, 14_000].count(at => total >= at)
}

fn Model.days_to(self, level: Int, gap: Int) -> Int? {
  for ahead in 0..12 {
    if @level(gap, ahead) >= level { return ahead }
  }

  none
}

fn finding_from(samples: [Sample], policy: Policy) -> Finding {
  var logbook = empty_logbook()
  logbook.add_baseline("a", 2, 28)
  logbook.add_baseline("a", 9, 27)
  for one in samples {
    logbook.add_in_march(
      "a",
      if one.is_deep { 9 } else { 2 },
      one.day,
      one.value.map(v => Celsius.units(v)),
    )
  }

  sites(logbook, policy, date_of(2024, 3, 5))[0].finding else panic("no baseline")
}

test "an assessment matches the model" (samples: List<Sample>, size: ShortWindow, is_noaa: Bool) {
  model = Model { samples, size, min_excess: if is_noaa { 1000 } else { 0 } }
  found = finding_from(samples, policy_of(size, if is_noaa { 1 } else { 0 })).stress
  expect found.heat.low.units == model.heat(20_000, 0)
  expect found.heat.high.units == model.heat(34_000, 0)

  low = model.level(20_000, 0)
  high = model.level(34_000, 0)
  expect found.verdict == if low == high { Verdict.single(low) } else { Verdict.range(low, high) }
  expect found.rises == [1, 2, 3].filter(level => low <= level - 1 <= high).map(level => Rise {
    level,
    soonest: model.days_to(level, 34_000),
    latest: model.days_to(level, 20_000),
  })
}

test "a second set of loggers that read the same, in another order, changes nothing" (
  samples: List<Sample>,
  size: ShortWindow,
) {
  expect finding_from(samples.reversed() + samples, policy_of(size)).stress
    == finding_from(samples, policy_of(size)).stress
}
