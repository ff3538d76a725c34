import time { Date }
import ./logbook { Logbook, Reading }

const plausible = TemperatureRange { low: 20, high: 34 }

fn series_of(readings: [(DayNumber, Celsius?)]) -> Series {
  var logbook = Logbook(plausible)
  for (day, temperature) in readings {
    logbook.add(Reading { site: "a", depth: 2, date: Date.from_day_number(day), temperature })
  }

  logbook.sites["a"].depths[2]
}

test "the window ends with today, and leaves out earlier and later days" {
  depths = [
    series_of([(7, 33), (7, none), (8, 28), (9, 50), (10, 30), (10, none), (11, 33), (11, 50)]),
  ]
  window = Window { today: 10, days: 3 }
  expect window.temperatures(depths, plausible)
    == [TemperatureRange.exactly(28), plausible, TemperatureRange.exactly(30)]
  expect window.gap_days(depths) == 1
  expect window.set_aside(depths) == 2
}

test "a depth that is read more often weighs no more" {
  depths = [series_of([(1, 30), (1, 30), (1, 30)]), series_of([(1, 26)])]
  expect Window { today: 1, days: 1 }.temperatures(depths, plausible)
    == [TemperatureRange.exactly(28)]
}

test "a dead shallow logger is a gap, and doesn't make the site look as cool as its deep water" {
  depths = [series_of([(1, 32)]), series_of([(1, 26), (2, 26)])]
  window = Window { today: 2, days: 2 }
  expect window.temperatures(depths, plausible)
    == [TemperatureRange.exactly(29), TemperatureRange { low: 23, high: 30 }]
  expect window.gap_days(depths) == 1
}

test "days before the calendar starts are gaps" {
  today = Date { year: 0, month: 1, day: 1 }.day_number()
  expect Window { today, days: 2 }.temperatures([series_of([(today, 28)])], plausible)
    == [plausible, TemperatureRange.exactly(28)]
}
