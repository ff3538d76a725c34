// Turns heat into one of the team's alert levels, or a range of them.
import ./heat { Bounds }
import ./units { DegreeDays, DegreeWeeks }

// A level starts at this much heat.
pub data Threshold { name: Text, at: DegreeWeeks }

// The team's thresholds. Level 0 is below them all, and level n starts at `thresholds[n - 1]`.
pub type Scale { pub readonly thresholds: List<Threshold> }
  claim are_rising(@thresholds)

pub type Level = Size
pub type Verdict = single(Level) | range(low: Level, high: Level)

// The name of level 0.
pub const no_alert = "no alert"

pub table ScaleError | message: LogLine {
  empty              | "there are no thresholds"
  not_rising         | "each threshold has to be above 0, and above the one before it"
  bad_name           | "each level needs a name of its own, other than \"no alert\""
}

ScaleError is Shown {
  fn text(self) -> LogLine { @message }
}

spec fn are_rising(thresholds: [Threshold]) -> Bool {
  every i in 0..thresholds.size {
    thresholds[i].at > 0 and every j in 0..i { thresholds[j].at < thresholds[i].at }
  }
}

pub fn Scale.new(take thresholds: List<Threshold>) -> Scale fails ScaleError {
  claim if succeeds { result.thresholds == old thresholds }

  if thresholds.is_empty() { fail ScaleError.empty }
  for i, threshold in thresholds {
    earlier = thresholds[..i]
    if threshold.at <= 0 or earlier.any(other => other.at >= threshold.at) {
      fail ScaleError.not_rising
    }

    name = threshold.name
    if name.is_blank() or name == no_alert or earlier.any(other => other.name == name) {
      fail ScaleError.bad_name
    }
  }

  Scale { thresholds }
}

pub fn Scale.name(self, level: Level) -> Str {
  require level <= @thresholds.size

  if level == 0 { no_alert } else { @thresholds[level - 1].name }
}

// A degree-week is seven degree-days, and the two types count in hundredths and thousandths.
pub spec fn reaches(heat_units: Int, threshold: DegreeWeeks) -> Bool {
  heat_units >= 7 * 10 * threshold.units
}

pub fn Scale.level(self, heat: DegreeDays) -> Level {
  // The heat has reached every threshold up to its level, and none above it.
  claim result <= @thresholds.size
  claim every i in 0..@thresholds.size { reaches(heat.units, @thresholds[i].at) == (i < result) }

  weeks = heat.in_weeks()
  @thresholds.find_where(threshold => weeks < threshold.at) else @thresholds.size
}

pub fn Scale.verdict(self, bounds: Bounds) -> Verdict {
  claim (result is :single(_)) == (@level(bounds.low) == @level(bounds.high))
  claim result.lowest() == @level(bounds.low) and result.highest() == @level(bounds.high)

  low = @level(bounds.low)
  high = @level(bounds.high)
  if low == high { :single(low) } else { :range(low, high) }
}

pub fn Verdict.lowest(self) -> Level {
  match self {
    :single(level) | :range(level, _) => level
  }
}

pub fn Verdict.highest(self) -> Level {
  match self {
    :single(level) | :range(_, level) => level
  }
}

pub proof fn more_heat_never_lowers_the_level(scale: Scale, less: DegreeDays, more: DegreeDays) {
  require less <= more
  claim scale.level(less) <= scale.level(more)
}
