// Assesses each site, from a Logbook and the team's Policy.
part assess_promises, assess_rules

import time { Date, Month, Year }
import ./baseline { Baseline, Normals }
import ./heat { Bounds, Gauge, MinExcess, could_be }
import ./levels { Scale, Verdict, reaches }
import ./logbook { Logbook, Series, Site }
import ./outlook { Rise }
import ./units { Celsius, Depth, TemperatureRange }
import ./window { Window, WindowDays, true_history }

// Twelve weeks, as for NOAA's Degree Heating Weeks.
pub const usual_window_days = 84

// Both ends are included.
pub data DepthBand { shallowest: Depth, deepest: Depth } where shallowest <= deepest

pub data Policy {
  baseline_years: Set<Year>,
  scale: Scale,
  window_days: WindowDays = usual_window_days,
  min_excess: MinExcess = 0,
  depths: DepthBand? = none,
}

fn Policy.covers(self, depth: Depth) -> Bool {
  @depths is not some(band) or band.shallowest <= depth <= band.deepest
}

// `finding` is none if all of the site's depths are left out.
pub data Assessment { site: Text, finding: Finding?, left_out: List<LeftOut> }

// A depth that takes no part.
pub data LeftOut { depth: Depth, reason: Reason }

// `months` have no usable reading in the baseline years. `set_aside` counts the depth's blank and
// implausible readings in those years, since they may be why.
pub type Reason = outside_band | missing_months(months: List<Month>, set_aside: Int)

pub data Finding { depths: List<Depth>, baseline: Baseline, stress: Stress, gaps: Gaps }

pub data Stress { heat: Bounds, verdict: Verdict, today: TemperatureRange, rises: List<Rise> }

// The window's days on which a depth was silent, and the blank or implausible readings.
pub data Gaps { days: Int, set_aside_in_window: Int, set_aside_in_baseline: Int }

// Assesses every site in the logbook as of `today`, in order of name.
pub fn sites(logbook: Logbook, policy: Policy, today: Date) -> List<Assessment> {
  claim result.map(found => found.site) == logbook.sites.keys().sorted()
  claim every found in result {
    is_assessment(found, logbook, policy, Window {
      today: today.day_number(),
      days: policy.window_days,
    })
  }

  window = Window { today: today.day_number(), days: policy.window_days }
  logbook.sites.keys().sorted().map(name => site(logbook, name, policy, window))
}

fn site(logbook: Logbook, name: Str, policy: Policy, window: Window) -> Assessment {
  claim result.site == name and is_assessment(result, logbook, policy, window)

  by_depth = logbook.sites[name].depths
  spec here = logbook.sites[name]
  var depths = List<Depth>(), normals = List<Normals>(), left_out = List<LeftOut>()
  all = by_depth.keys().sorted()
  for at, depth in all {
    invariant depths == all[..at].filter(one => policy.takes(here, one))
    invariant left_out.map(left => left.depth)
      == all[..at].filter(one => not policy.takes(here, one))
    invariant normals.size == depths.size and every i in 0..depths.size {
      by_depth.has(depths[i])
        and baseline.are_normals_of(normals[i], by_depth[depths[i]], policy.baseline_years)
    }

    if not policy.covers(depth) {
      left_out.push(LeftOut { depth, reason: :outside_band })
      continue
    }

    match baseline.climate(by_depth[depth], policy.baseline_years) {
      :known(months) => {
        depths.push(depth)
        normals.push(months)
      }
      :missing(months) => {
        set_aside = baseline.set_aside(by_depth[depth], policy.baseline_years)
        left_out.push(LeftOut { depth, reason: :missing_months(months, set_aside) })
      }
    }
  }

  if depths.is_empty() { return Assessment { site: name, finding: none, left_out } }

  // The baseline and the window use the same depths, or a change of depth would pass for heat.
  series = depths.map(depth => by_depth[depth])
  warmest = baseline.warmest_month(normals)
  prove identical(series, series_at(here, depths))
  proof baseline.normals_agree(normals, series, policy.baseline_years)
  gauge = Gauge { baseline: warmest.temperature, min_excess: policy.min_excess }
  finding = Finding {
    depths,
    baseline: warmest,
    stress: stress(gauge, policy.scale, window.temperatures(series, logbook.plausible)),
    gaps: gaps(series, policy, window),
  }

  prove is_finding_of(finding, series, logbook.plausible, policy, window)
  Assessment { site: name, finding, left_out }
}

fn gaps(series: [Series], policy: Policy, window: Window) -> Gaps {
  Gaps {
    days: window.gap_days(series),
    set_aside_in_window: window.set_aside(series),
    set_aside_in_baseline: series.sum(one => baseline.set_aside(one, policy.baseline_years)),
  }
}

// Judges a window of days, oldest first.
pub fn stress(gauge: Gauge, scale: Scale, days: [TemperatureRange]) -> Stress {
  require days.size > 0
  claim result.heat == gauge.bounds(days) and result.verdict == scale.verdict(result.heat)
  claim result.rises == outlook.rises(result.verdict, gauge, scale, days)
  claim is_stress_of(result, gauge, scale, days.map(day => day.low), days.map(day => day.high))

  bounds = gauge.bounds(days)
  verdict = scale.verdict(bounds)
  rises = outlook.rises(verdict, gauge, scale, days)
  Stress { heat: bounds, verdict, today: days[days.size - 1], rises }
}

// Whatever happened in the gaps, the team is never told a level that rules out the true one.
pub proof fn true_level_is_never_ruled_out(
  gauge: Gauge,
  scale: Scale,
  days: [TemperatureRange],
  actual: [Celsius],
) {
  require days.size > 0, could_be(days, actual)
  claim if stress(gauge, scale, days) returns found and gauge.heat(actual) returns true_heat {
    match found.verdict {
      :single(level) => scale.level(true_heat) == level
      :range(low, high) => low < high and low <= scale.level(true_heat) <= high
    }
  }

  heat.true_heat_is_within_bounds(gauge, days, actual)
}
