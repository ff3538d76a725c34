import ./assess { Stress }
import ./baseline { Baseline }
import ./levels { Threshold }
import ./surveys

fn alerts() -> Scale {
  Scale([Threshold { name: "alert 1", at: 4 }, Threshold { name: "alert 2", at: 8 }])
}

test "a site with gaps shows both bounds of everything" {
  finding = Finding {
    depths: [2.5, 10],
    baseline: Baseline { month: 2, temperature: 28.4, fewest_days: 56 },
    stress: Stress {
      heat: Bounds { low: 27.999, high: 35 },
      verdict: :range(0, 1),
      today: TemperatureRange { low: 29, high: 32.25 },
      rises: [Rise { level: 1, soonest: 0, latest: 1 }, Rise { level: 2, soonest: 6, latest: 50 }],
    },
    gaps: Gaps { days: 3, set_aside_in_window: 7, set_aside_in_baseline: 0 },
  }

  left = [LeftOut { depth: 20, reason: :missing_months([1, 12], 0) }]
  expect site(Assessment { site: "Heron", finding, left_out: left }, alerts()) == """
    Heron: between no alert and alert 1
      heat      3.99 to 5.00 °C-weeks
      next      alert 1 may be reached already, and is certain after 1 more day like today
      next      alert 2 after 6 to 50 more days like today
      today     29 to 32.25 °C
      baseline  28.4 °C in February, with at least 56 days logged for each month
      depths    2.5 m, 10 m
      gaps      3 days; unusable readings: 7 in the window, 0 in the baseline years
      left out  20 m has no baseline readings for January, December

    """
}

fn said(soonest: Int?, latest: Int?) -> Text { rise(Rise { level: 1, soonest, latest }, alerts()) }

test "a rise says whether it's certain" {
  expect said(3, 3) == "alert 1 after 3 more days like today"
  expect said(3, none) == "alert 1 after 3 more days like today at the soonest, or perhaps never"
  expect said(0, none) == "alert 1 may be reached already, or never with days like today"
  expect said(none, none) == "alert 1 isn't reached by any number of days like today"
}

test "a site's name can't add a line or move the cursor" {
  text = site(Assessment { site: "a\nb\u{1b}[2J", finding: none, left_out: [] }, alerts())
  expect text.lines().size == 1 and not text.contains("\u{1b}")
}

test "a site at the top level with no gaps shows single values, rounded down" {
  finding = Finding {
    depths: [0],
    baseline: Baseline { month: 12, temperature: 30, fewest_days: 1 },
    stress: Stress {
      heat: Bounds { low: 69.999, high: 69.999 },
      verdict: :single(2),
      today: TemperatureRange.exactly(31.125),
      rises: [],
    },
    gaps: Gaps { days: 0, set_aside_in_window: 0, set_aside_in_baseline: 0 },
  }

  expect site(Assessment { site: "Lizard", finding, left_out: [] }, alerts()) == """
    Lizard: alert 2
      heat      9.99 °C-weeks
      next      there is no higher level
      today     31.125 °C
      baseline  30 °C in December, with at least 1 day logged for each month
      depths    0 m
      gaps      none

    """
}

test "an upper bound doesn't show a threshold that it hasn't reached" {
  expect weeks(Bounds { low: 0, high: 27.999 }) == "0.00 to 3.99"
}

test "unusable readings are shown even if they left no gap" {
  expect gaps(Gaps { days: 0, set_aside_in_window: 0, set_aside_in_baseline: 2 })
    == "none; unusable readings: 0 in the window, 2 in the baseline years"
}

// Adds up each N that `text` gives as "N in the baseline years".
fn unusable_in_baseline(text: Str) -> Int {
  text.lines()
    .filter_map(line => line.strip_suffix(" in the baseline years"))
    .sum(before => { before.cut_last(' ').1?.to_int() else panic("not a count") })
}

test "no unusable baseline reading in the chosen band goes unmentioned" (seed: Int) {
  survey = surveys.draw(seed)
  policy = survey.policy
  unusable = survey.rows.filter(row => {
    policy.baseline_years.has(row.date.year)
      and (policy.depths is not some(band) or band.shallowest <= row.depth <= band.deepest)
      and (row.temperature is not some(t) or not survey.plausible.has(t))
  })

  for found in survey.assessed() {
    expect unusable_in_baseline(site(found, policy.scale))
      == unusable.count(row => row.site == found.site)
  }
}
