import ./logbook { Logbook, Reading }
import ./units { TemperatureRange }

// The climate in 2015 and 2016 of a depth that read 25 on the 15th of `months` in 2015, and then
// these extra readings.
fn climate_of(months: [Int], extra: [(Str, Celsius)]) -> Climate {
  var logbook = Logbook(TemperatureRange { low: 20, high: 33 })
  usual: List<(Text, Celsius)> = months.map(month => ("2015-{month.zero_pad(2)}-15", 25))
  for (day, temperature) in usual + extra.map(((day, t)) => (Text(day), t)) {
    date = Date.parse(day) else panic("not a date")
    logbook.add(Reading { site: "a", depth: 2, date, temperature })
  }

  climate(logbook.sites["a"].depths[2], Set.of([2015, 2016]))
}

const all_year = [1, 2, 3, 4, 5, 6, 7, 8, 9, 10, 11, 12]

fn february_of(extra: [(Str, Celsius)]) -> Normal {
  :known(normals) = climate_of(all_year, extra) else panic("every month was logged")
  normals[1]
}

test "a day with many readings weighs no more in a normal than a day with one" {
  expect february_of([("2016-02-29", 29), ("2016-02-29", 29), ("2016-02-29", 29)])
    == Normal { temperature: 27, days: 2 }
}

test "other years and implausible readings don't shape a normal" {
  expect february_of([("2014-02-01", 32), ("2017-02-01", 32), ("2016-02-01", 40)])
    == Normal { temperature: 25, days: 1 }
}

test "months with no usable reading in the baseline years are named" {
  expect climate_of(all_year[2..], [("2017-01-01", 28), ("2015-02-01", 40)]) == :missing([1, 2])
}

fn normals_with(month: Month, normal: Normal) -> Normals {
  List.filled_by(12, i => if i + 1 == month {
    normal
  } else {
    Normal { temperature: 25, days: 30 }
  })
}

test "the warmest month is the site's, with each depth weighing the same" {
  shallow = normals_with(1, Normal { temperature: 28, days: 300 })
  deep = normals_with(12, Normal { temperature: 29, days: 3 })
  expect warmest_month([shallow]) == Baseline { month: 1, temperature: 28, fewest_days: 30 }
  expect warmest_month([shallow, deep]) == Baseline { month: 12, temperature: 27, fewest_days: 3 }
}

test "the first of months that tie is named" {
  expect warmest_month([normals_with(1, Normal { temperature: 24, days: 1 })]).month == 2
}
