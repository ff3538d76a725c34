const gauge = Gauge { baseline: 28 }

test "only warmth above the baseline adds up" {
  expect gauge.heat([]) == 0
  expect gauge.heat([28, 27.999]) == 0
  expect gauge.heat([29.5, 28.001, 30]) == 3.501
}

test "a cold snap takes nothing away" { expect gauge.heat([30, 20, 20, 20]) == 2 }

test "a day that reaches the smallest excess counts in full, and one below it not at all" {
  expect Gauge { baseline: 28, min_excess: 1 }.heat([28.999, 29, 29.5]) == 2.5
}

test "a gap adds nothing at its coolest, and all that it could at its warmest" {
  gap = TemperatureRange { low: 20, high: 33 }
  expect gauge.bounds([TemperatureRange.exactly(30), gap]) == Bounds { low: 2, high: 7 }
}

test "a gap that is warm even at its coolest raises both bounds" {
  expect gauge.bounds([TemperatureRange { low: 29, high: 33 }]) == Bounds { low: 1, high: 5 }
}
