import ./levels { Threshold }

const gauge = Gauge { baseline: 28 }

test "new heat adds up until it reaches the threshold" {
  expect days_to_reach(gauge, [28, 28, 28, 28, 30], 1) == 3
  expect days_to_reach(gauge, [28, 35], 1) == 0
}

test "old heat that leaves the window delays the rise" {
  expect days_to_reach(gauge, [28, 28, 32, 30], 1) == 1
  expect days_to_reach(gauge, [32, 28, 28, 30], 1) == 3
}

test "it may take a whole window of days like today, or never happen" {
  expect days_to_reach(gauge, [31.5, 31.5], 1) == 0
  expect days_to_reach(gauge, [28, 31.5], 1) == 1
  expect days_to_reach(gauge, [28, 31.499], 1) is none
  expect days_to_reach(gauge, [34, 20], 1) is none
}

test "a rise counts even if the level then falls again" {
  expect days_to_reach(gauge, [28, 33, 29], 1) == 1
}

test "each level that the site may be at has its own rise" {
  scale = Scale([Threshold { name: "a", at: 1 }, Threshold { name: "b", at: 2 }])
  cool = TemperatureRange.exactly(28)
  days = [cool, cool, TemperatureRange { low: 20, high: 33 }, TemperatureRange.exactly(31)]
  expect rises(:range(0, 1), gauge, scale, days)
    == [Rise { level: 1, soonest: 0, latest: 2 }, Rise { level: 2, soonest: 2, latest: none }]
  expect rises(:single(2), gauge, scale, days).is_empty()
}

type WholeDegrees = Int where 26 <= it <= 33

test "the count is what living through the days would give" (
  past: List<WholeDegrees>,
  today: WholeDegrees,
) {
  weeks = each(1, 2, 4)
  var window = past + [today]
  found = days_to_reach(gauge, window.map(day => Celsius(day)), DegreeWeeks(weeks))

  for days in 0..3 * window.size {
    if window.sum(day => max(day - 28, 0)) >= 7 * weeks {
      expect found == days
      return
    }

    _ = window.remove(0)
    window.push(today)
  }

  expect found is none
}
