fn february(day: Int) -> Date { Date.of(2024, 2, day) else panic("not a day of February") }

fn logbook_of(readings: [(Str, Depth, Int, Celsius?)]) -> Logbook {
  var logbook = Logbook(TemperatureRange { low: 20, high: 33 })
  for (site, depth, day, temperature) in readings {
    logbook.add(Reading { site, depth, date: february(day), temperature })
  }

  logbook
}

fn Logbook.on(self, site: Str, depth: Depth, day: Int) -> Celsius? {
  @sites[site].depths[depth].temperature(february(day).day_number())
}

test "a day's readings become their mean, apart from other days, depths and sites" {
  logbook = logbook_of([
    ("a", 2, 2, 28),
    ("a", 2, 1, 25),
    ("a", 9, 2, 26),
    ("b", 2, 2, 27),
    ("a", 2, 2, 31),
  ])
  expect logbook.on("a", 2, 2) == 29.5
  expect logbook.on("a", 2, 1) == 25
  expect logbook.on("a", 9, 2) == 26
  expect logbook.on("b", 2, 2) == 27
  expect logbook.on("b", 2, 1) is none
}

test "the ends of the plausible range are kept, and what's beyond them is set aside" {
  logbook = logbook_of([("a", 2, 1, 20), ("a", 2, 1, 33), ("a", 2, 1, 19.999), ("a", 2, 1, 33.001)])
  expect logbook.on("a", 2, 1) == 26.5
  expect logbook.sites["a"].depths[2].days[february(1).day_number()].set_aside == 2
}

test "a day with no usable reading is a gap, and can still be the last date" {
  logbook = logbook_of([("a", 2, 3, none), ("a", 2, 3, 45), ("a", 2, 1, 28)])
  expect logbook.on("a", 2, 3) is none
  expect logbook.last_date == february(3)
}
