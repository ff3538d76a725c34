// What a team can rely on. Each of these holds of every assessment that `sites` gives, since it
// claims `is_assessment` of them all. So a harmful change is refused, even if it's made to both the
// code and that rule.
part of assess

// Whether a logger really gave a plausible value here, in this month of a baseline year.
spec fn was_logged_in(
  logbook: Logbook,
  policy: Policy,
  site: Str,
  depth: Depth,
  month: Int,
) -> Bool {
  any reading in logbook.readings {
    reading.site == site
      and reading.depth == depth
      and policy.baseline_years.has(reading.date.year)
      and reading.date.month == month
      and reading.temperature is some(t)
      and logbook.plausible.low <= t <= logbook.plausible.high
  }
}

// A level rests on just those depths in the band that have a reading for every month of the
// baseline. So a site with no such depth gets no level, and any other site gets one.
pub proof fn a_level_needs_a_full_baseline(
  found: Assessment,
  logbook: Logbook,
  policy: Policy,
  window: Window,
  depth: Depth,
) {
  require is_assessment(found, logbook, policy, window)

  spec is_in_band = policy.depths is not some(band) or band.shallowest <= depth <= band.deepest
  claim found.finding is not some(finding) or finding.depths.size > 0
  claim (found.finding is some(finding) and finding.depths.has(depth))
    == (is_in_band
      and every month in 1..=12 { was_logged_in(logbook, policy, found.site, depth, month) })

  site = logbook.sites[found.site]
  prove (found.finding is some(finding) and finding.depths.has(depth)) == policy.takes(site, depth)
  if site.depths.has(depth) {
    prove every month in 1..=12 {
      (baseline.logged_days(site.depths[depth], policy.baseline_years, month).size > 0)
        == was_logged_in(logbook, policy, found.site, depth, month)
    } by {
      month_is_logged(logbook, policy, found.site, depth, month)
    }
  }
}

proof fn month_is_logged(logbook: Logbook, policy: Policy, name: Text, depth: Depth, month: Month) {
  require logbook.sites.has(name), logbook.sites[name].depths.has(depth)

  spec series = logbook.sites[name].depths[depth]
  spec days = baseline.logged_days(series, policy.baseline_years, month)
  claim (days.size > 0) == was_logged_in(logbook, policy, name, depth, month)

  if days.size == 0 {
    prove every reading in logbook.readings {
      not (reading.site == name
        and reading.depth == depth
        and policy.baseline_years.has(reading.date.year)
        and reading.date.month == month
        and reading.temperature is some(t)
        and logbook.plausible.low <= t <= logbook.plausible.high)
    } by {
      logbook.only_a_plausible_reading_measures_a_day(name, depth, reading.date.day_number())
    }
  }
}

// Whatever each silent depth really read on each day, the true heat, level and days to each next
// level are inside what the team is told. `truth` has each depth's temperature for each day.
pub proof fn the_truth_is_never_ruled_out(
  found: Assessment,
  logbook: Logbook,
  policy: Policy,
  window: Window,
  finding: Finding,
  truth: [List<Celsius>],
) {
  require is_assessment(found, logbook, policy, window), found.finding == finding

  spec series = series_at(logbook.sites[found.site], finding.depths)

  require window.could_have_been(series, logbook.plausible, truth)

  spec gauge = Gauge { baseline: finding.baseline.temperature, min_excess: policy.min_excess }
  spec actual = true_history(truth)
  claim allows_for(finding.stress, gauge, policy.scale, actual)

  window.truth_is_between_the_histories(series, logbook.plausible, truth)
  stress_allows_for(
    finding.stress,
    gauge,
    policy.scale,
    window.history(series, logbook.plausible.low),
    actual,
    window.history(series, logbook.plausible.high),
  )
}

spec fn allows_for(told: Stress, gauge: Gauge, scale: Scale, actual: [Celsius]) -> Bool {
  true_heat = gauge.total(actual)
  told.heat.low.units <= true_heat <= told.heat.high.units
    and every i, threshold in scale.thresholds {
      if reaches(true_heat, threshold.at) {
        i < told.verdict.highest()
      } else {
        i >= told.verdict.lowest()
      }
    }
    and every rise in told.rises {
      scale.thresholds.get(rise.level - 1) is some(threshold) and every count: Int? {
        if outlook.is_fewest(count, gauge, actual, threshold.at) {
          outlook.is_no_later(rise.soonest, count) and outlook.is_no_later(count, rise.latest)
        }
      }
    }
}

proof fn stress_allows_for(
  told: Stress,
  gauge: Gauge,
  scale: Scale,
  cool: [Celsius],
  actual: [Celsius],
  warm: [Celsius],
) {
  require is_stress_of(told, gauge, scale, cool, warm), cool.size == actual.size == warm.size
  require every i in 0..actual.size { cool[i] <= actual[i] <= warm[i] }
  claim allows_for(told, gauge, scale, actual)

  // More warmth means more heat, both now and after any number of days like today.
  heat.warmer_days_hold_more_heat(gauge, cool, actual)
  heat.warmer_days_hold_more_heat(gauge, actual, warm)
  prove every more: Int {
    outlook.heat_after(gauge, cool, more)
      <= outlook.heat_after(gauge, actual, more)
      <= outlook.heat_after(gauge, warm, more)
  } by {
    outlook.warmer_days_stay_warmer(gauge, cool, actual, more)
    outlook.warmer_days_stay_warmer(gauge, actual, warm, more)
  }
}

// A site gets a single level when both bounds agree, and only then. With no gaps, they do.
pub proof fn only_gaps_give_a_range(
  found: Assessment,
  logbook: Logbook,
  policy: Policy,
  window: Window,
  finding: Finding,
) {
  require is_assessment(found, logbook, policy, window), found.finding == finding

  spec bounds = finding.stress.heat
  claim (finding.stress.verdict is :single(_)) == every threshold in policy.scale.thresholds {
    reaches(bounds.low.units, threshold.at) == reaches(bounds.high.units, threshold.at)
  }

  claim if finding.gaps.days == 0 { bounds.low == bounds.high }

  window.without_gaps_there_is_one_history(
    series_at(logbook.sites[found.site], finding.depths),
    logbook.plausible,
  )
}
