import ./levels { Threshold }
import ./logbook { Reading }
import ./model
import ./surveys { Row, Survey }

fn date_of(year: Int, month: Int, day: Int) -> Date {
  Date.of(year, month, day) else panic("not a date")
}

fn policy_of(window_days: WindowDays, min_excess: MinExcess = 0) -> Policy {
  scale = Scale([
    Threshold { name: "a", at: 0.5 },
    Threshold { name: "b", at: 1 },
    Threshold { name: "c", at: 2 },
  ])
  Policy { baseline_years: Set.of([2015]), scale, window_days, min_excess }
}

fn empty_logbook() -> Logbook { Logbook(TemperatureRange { low: 20, high: 34 }) }

// Logs 2015, with February as its warmest month.
fn Logbook.add_baseline(edit self, name: Str, depth: Depth, february: Celsius) {
  for month in 1..=12 {
    temperature: Celsius = if month == 2 { february } else { 24 }
    @add(Reading { site: name, depth, date: date_of(2015, month, 15), temperature })
  }
}

fn Logbook.add_in_march(edit self, name: Str, depth: Depth, day: Int, temperature: Celsius?) {
  @add(Reading { site: name, depth, date: date_of(2024, 3, day), temperature })
}

test "the same water stresses a site that is used to cooler summers" {
  var logbook = empty_logbook()
  logbook.add_baseline("south", 2, 26)
  logbook.add_baseline("north", 2, 30)
  for name in ["south", "north"] { logbook.add_in_march(name, 2, 1, 30) }

  found = sites(logbook, policy_of(1), date_of(2024, 3, 1))
  expect found.map(one => one.site) == ["north", "south"]
  expect found[0].finding?.stress.verdict == :single(0)
  expect found[1].finding?.stress.verdict == :single(1)
}

test "a depth without a full baseline is named and takes no part" {
  var logbook = empty_logbook()
  logbook.add_baseline("old", 2, 28)
  logbook.add_in_march("old", 2, 1, 32)
  for name in ["old", "new"] { logbook.add_in_march(name, 20, 1, 22) }

  found = sites(logbook, policy_of(1), date_of(2024, 3, 1))
  left_out = [
    LeftOut { depth: 20, reason: :missing_months([1, 2, 3, 4, 5, 6, 7, 8, 9, 10, 11, 12], 0) },
  ]
  expect found[0].finding is none and found[0].left_out == left_out
  expect found[1].finding?.stress.heat == Bounds { low: 4, high: 4 }
    and found[1].left_out == left_out
}

test "a retired depth keeps the level uncertain until the band leaves it out" {
  var logbook = empty_logbook()
  logbook.add_baseline("a", 2, 28)
  logbook.add_baseline("a", 9, 26)
  logbook.add_in_march("a", 2, 1, 32)
  today = date_of(2024, 3, 1)
  expect sites(logbook, policy_of(1), today)[0].finding?.stress.verdict == :range(0, 1)

  shallow = Policy { ..policy_of(1), depths: DepthBand { shallowest: 2, deepest: 2 } }
  found = sites(logbook, shallow, today)[0]
  expect found.finding?.baseline.temperature == 28 and found.finding?.stress.verdict == :single(1)
  expect found.left_out == [LeftOut { depth: 9, reason: :outside_band }]
}

test "a site that has fallen silent may be at any level" {
  var logbook = empty_logbook()
  logbook.add_baseline("a", 2, 28)
  logbook.add(Reading { site: "a", depth: 2, date: date_of(2015, 1, 1), temperature: 50 })
  finding =
    sites(logbook, policy_of(84), date_of(9999, 12, 31))[0].finding else panic("no baseline")
  expect finding.stress.verdict == :range(0, 3)
  expect finding.gaps == Gaps { days: 84, set_aside_in_window: 0, set_aside_in_baseline: 1 }
}

test "every part of every assessment matches the model" (seed: Int) {
  survey = surveys.draw(seed)
  expect survey.assessed() == model.expected(survey)
}

// If the surveys stopped reaching a kind of case, the model would pass without having tried it.
test "the model is compared on every kind of answer" {
  var found = List<Assessment>()
  for seed in 0..100 {
    survey = surveys.draw(seed)
    assessed = survey.assessed()
    expect assessed == model.expected(survey)
    found += assessed
  }

  findings = found.filter_map(one => one.finding)
  reasons = found.flat_map(one => one.left_out.map(left => left.reason))
  rises = findings.flat_map(one => one.stress.rises)
  expect found.any(one => one.finding is none)
  expect found.any(one => one.finding is not none and one.left_out.size > 0)
  expect reasons.has(:outside_band) and reasons.any(reason => reason is :missing_months(_, 0))
  expect reasons.any(reason => reason is :missing_months(_, set_aside) and set_aside > 0)
  expect findings.any(one => one.depths.size == 3)
    and findings.any(one => one.stress.today.low < one.stress.today.high)
  expect every month in 1..=12 { findings.any(one => one.baseline.month == month) }
  expect findings.any(one => one.baseline.temperature < 0)
  expect every level in 0..=3 { findings.any(one => one.stress.verdict == :single(level)) }
  expect findings.any(one => one.stress.verdict == :range(0, 3))
  expect findings.any(one => one.gaps.days == 0)
  expect findings.any(
    one => one.gaps.set_aside_in_window > 0 and one.gaps.set_aside_in_baseline > 0
  )
  expect rises.any(rise => rise.soonest is none) and rises.any(rise => rise.soonest == 0)
  expect rises.any(rise => rise.soonest is some(a) and rise.latest is some(b) and 0 < a < b)
}

fn with_twice_the_unusable(left: LeftOut) -> LeftOut {
  :missing_months(months, set_aside) = left.reason else return left
  LeftOut { ..left, reason: :missing_months(months, 2 * set_aside) }
}

test "a second set of loggers that read the same, in another order, changes no temperature" (
  seed: Int,
) {
  survey = surveys.draw(seed)
  doubled = Survey { ..survey, rows: survey.rows.reversed() + survey.rows }.assessed()
  for i, once in survey.assessed() {
    expect doubled[i].left_out == once.left_out.map(left => with_twice_the_unusable(left))
    expect doubled[i].finding?.baseline == once.finding?.baseline
    expect doubled[i].finding?.stress == once.finding?.stress
  }
}

// Readings that are generated one by one shrink to a small example, which a seed doesn't.
type MarchDay = Int where 1 <= it <= 6
type ShortWindow = Int where 1 <= it <= 5
type Thousandths = Int where 26_000 <= it <= 35_000
data Sample { is_deep: Bool, day: MarchDay, value: Thousandths? }

fn survey_of(samples: [Sample], policy: Policy) -> Survey {
  var rows = samples.map(one => Row {
    site: "a",
    depth: if one.is_deep { 9 } else { 2 },
    date: date_of(2024, 3, one.day),
    temperature: one.value.map(value => Celsius.units(value)),
  })

  for month in 1..=12 {
    rows.push(Row { site: "a", depth: 2, date: date_of(2015, month, 15), temperature: 28 })
    rows.push(Row { site: "a", depth: 9, date: date_of(2015, month, 15), temperature: 27 })
  }

  Survey { rows, plausible: empty_logbook().plausible, policy, today: date_of(2024, 3, 5) }
}

test "an assessment matches the model" (samples: List<Sample>, size: ShortWindow, is_noaa: Bool) {
  survey = survey_of(samples, policy_of(size, if is_noaa { 1 } else { 0 }))
  expect survey.assessed() == model.expected(survey)
}

test "a second set of loggers that read the same, in another order, changes nothing" (
  samples: List<Sample>,
  size: ShortWindow,
) {
  twice = survey_of(samples.reversed() + samples, policy_of(size)).assessed()[0].finding
  once = survey_of(samples, policy_of(size)).assessed()[0].finding else panic("no baseline")
  expect twice?.stress == once.stress
}
