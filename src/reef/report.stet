// Writes an assessment as text for people.
import printf
import time { Month, month_names }
import ./assess { Assessment, Finding, Gaps, LeftOut }
import ./heat { Bounds }
import ./levels { Scale, Verdict }
import ./outlook { Rise }
import ./units { Celsius, Depth, TemperatureRange }

// `scale` is the one that the assessment was made with.
pub fn site(assessment: Assessment, scale: Scale) -> Text {
  var lines: List<Text> = match assessment.finding {
    some(finding) =>
      ["{assessment.site}: {level(finding.stress.verdict, scale)}"] + details(finding, scale)
    none => ["{assessment.site}: no level, since every depth is left out"]
  }

  for depth in assessment.left_out { lines.push(detail("left out", left_out(depth))) }

  // A site's name comes from a file, and mustn't be able to forge a line of the report.
  lines.map(line => "{printf.replace_control_chars(line)}\n").join("")
}

fn details(finding: Finding, scale: Scale) -> List<Text> {
  stress = finding.stress
  baseline = finding.baseline
  var lines: List<Text> = [detail("heat", "{weeks(stress.heat)} °C-weeks")]
  for next in stress.rises { lines.push(detail("next", rise(next, scale))) }
  if stress.rises.is_empty() { lines.push(detail("next", "there is no higher level")) }
  lines + [
    detail("today", "{temperatures(stress.today)} °C"),
    detail(
      "baseline",
      "{celsius(baseline.temperature)} °C in {month(baseline.month)}, with at least {baseline.fewest_days.with_noun("day", "days")} logged for each month",
    ),
    detail("depths", finding.depths.map(depth => metres(depth)).join(", ")),
    detail("gaps", gaps(finding.gaps)),
  ]
}

fn detail(label: Str, text: Str) -> Text { "  {label.pad_end(10)}{text}" }

fn level(verdict: Verdict, scale: Scale) -> Text {
  match verdict {
    :single(only) => scale.name(only)
    :range(low, high) => "between {scale.name(low)} and {scale.name(high)}"
  }
}

fn rise(next: Rise, scale: Scale) -> Text {
  name = scale.name(next.level)
  soonest = next.soonest else return "{name} isn't reached by any number of days like today"
  match (soonest, next.latest) {
    (0, none) => "{name} may be reached already, or never with days like today"
    (0, some(latest)) => "{name} may be reached already, and is certain after {more_days(latest)}"
    (_, none) => "{name} after {more_days(soonest)} at the soonest, or perhaps never"
    (_, some(latest)) if latest == soonest => "{name} after {more_days(latest)}"
    (_, some(latest)) => "{name} after {soonest} to {more_days(latest)}"
  }
}

fn more_days(count: Int) -> Text { "{count.with_noun("more day", "more days")} like today" }

fn gaps(found: Gaps) -> Text {
  days: Text = if found.days == 0 { "none" } else { found.days.with_noun("day", "days") }
  if found.set_aside_in_window == 0 and found.set_aside_in_baseline == 0 { return days }
  "{days}; unusable readings: {found.set_aside_in_window} in the window, "
    + "{found.set_aside_in_baseline} in the baseline years"
}

fn left_out(left: LeftOut) -> Text {
  depth = metres(left.depth)
  match left.reason {
    :outside_band => "{depth} is outside the chosen depths"
    :missing_months(months, 0) => "{depth} has no baseline readings{for_months(months)}"
    :missing_months(months, set_aside) =>
      "{depth} has no usable baseline readings{for_months(months)}; "
        + "unusable readings: {set_aside} in the baseline years"
  }
}

// Names the months, unless they're the whole year.
fn for_months(months: [Month]) -> Text {
  if months.size == 12 { return "" }
  " for {months.map(number => Text(month(number))).join(", ")}"
}

fn weeks(heat: Bounds) -> Text {
  span(heat.low.in_weeks().text(), heat.high.in_weeks().text())
}

fn temperatures(range: TemperatureRange) -> Text { span(celsius(range.low), celsius(range.high)) }

fn span(low: Str, high: Str) -> Text {
  if low == high { low } else { "{low} to {high}" }
}

fn celsius(temperature: Celsius) -> Text { temperature.text().without_trailing_zeros() }

fn metres(depth: Depth) -> Text { "{depth.text().without_trailing_zeros()} m" }

fn month(number: Month) -> Str { month_names[number - 1] }
