// What a right assessment is, in terms of the logbook's days. `sites` is proved to give one.
part of assess

// A depth takes part if it's in the team's band, and was logged in every month of the baseline.
pub spec fn Policy.takes(self, site: Site, depth: Depth) -> Bool {
  series = site.depths.get(depth) else return false
  (@depths is not some(band) or band.shallowest <= depth <= band.deepest)
    and baseline.has_every_month(series, @baseline_years)
}

pub spec fn series_at(site: Site, depths: [Depth]) -> [Series] {
  depths.map(depth => site.series(depth))
}

// Whether the baseline and the window both come from `series`, and from nothing else.
pub spec fn is_finding_of(
  found: Finding,
  series: [Series],
  plausible: TemperatureRange,
  policy: Policy,
  window: Window,
) -> Bool {
  gauge = Gauge { baseline: found.baseline.temperature, min_excess: policy.min_excess }
  series.size > 0
    and baseline.is_baseline_of(found.baseline, series, policy.baseline_years)
    and is_stress_of(
      found.stress,
      gauge,
      policy.scale,
      window.history(series, plausible.low),
      window.history(series, plausible.high),
    )
    and found.gaps.days == window.days_with_a_gap(series)
}

// Whether `found` follows from the coolest and the warmest that the window could have been.
pub spec fn is_stress_of(
  found: Stress,
  gauge: Gauge,
  scale: Scale,
  cool: [Celsius],
  warm: [Celsius],
) -> Bool {
  lowest = found.verdict.lowest()
  found.heat.low.units == gauge.total(cool)
    and found.heat.high.units == gauge.total(warm)
    and found.verdict == scale.verdict(found.heat)
    and cool.last() == found.today.low
    and warm.last() == found.today.high
    and found.rises.size == max(0, min(found.verdict.highest() + 1, scale.thresholds.size) - lowest)
    and every i, rise in found.rises {
      rise.level == lowest + i + 1 and outlook.is_rise(rise, gauge, scale, cool, warm)
    }
}

// Whether `found` is the right assessment of the site that it names.
pub spec fn is_assessment(
  found: Assessment,
  logbook: Logbook,
  policy: Policy,
  window: Window,
) -> Bool {
  site = logbook.sites.get(found.site) else return false
  all = site.depths.keys().sorted()
  taken = all.filter(depth => policy.takes(site, depth))
  found.left_out.map(left => left.depth) == all.filter(depth => not policy.takes(site, depth))
    and match found.finding {
      none => taken.size == 0
      some(finding) => finding.depths == taken
        and is_finding_of(finding, series_at(site, taken), logbook.plausible, policy, window)
    }
}
