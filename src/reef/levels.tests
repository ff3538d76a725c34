fn scale_of(thresholds: [(Str, DegreeWeeks)]) -> Scale {
  Scale(thresholds.map(((name, at)) => Threshold { name, at }))
}

fn usual() -> Scale { scale_of([("watch", 1), ("alert 1", 4), ("alert 2", 8)]) }

test "a level starts exactly at its threshold" {
  expect usual().level(0) == 0
  expect usual().level(27.999) == 1
  expect usual().level(28) == 2
  expect usual().level(1000) == 3
}

test "levels have the team's names" {
  expect usual().name(0) == "no alert"
  expect usual().name(3) == "alert 2"
}

test "bounds that differ still give a single level if they agree on it" {
  expect usual().verdict(Bounds { low: 28, high: 55.999 }) == :single(2)
  expect usual().verdict(Bounds { low: 28, high: 56 }) == :range(2, 3)
  expect usual().verdict(Bounds { low: 0, high: 56 }) == :range(0, 3)
}

test "thresholds have to rise, and have distinct names" {
  expect scale_of([]) fails :empty
  expect scale_of([("a", 0)]) fails :not_rising
  expect scale_of([("a", 4), ("b", 4)]) fails :not_rising
  expect scale_of([("a", 8), ("b", 4)]) fails :not_rising
  expect scale_of([("a", 4), (each("a", " ", "no alert"), 8)]) fails :bad_name
}
