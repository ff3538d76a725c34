// Assigns reef sites a heat stress level. Add each `Reading` to a `Logbook`, or pass it CSV through
// a `CsvReader`, and then call `assess_sites`.
//
// This is all that another project can import. The work and its proofs are in src/reef/.
pub module

import time { Date }
import ./src/reef/assess
import ./src/reef/average
import ./src/reef/baseline
import ./src/reef/heat
import ./src/reef/levels
import ./src/reef/logbook
import ./src/reef/logger_csv
import ./src/reef/outlook
import ./src/reef/report
import ./src/reef/units
import ./src/reef/window

// Quantities.
pub type Celsius = units.Celsius
pub type Degrees = units.Degrees
pub type TemperatureRange = units.TemperatureRange
pub type DegreeDays = units.DegreeDays
pub type DegreeWeeks = units.DegreeWeeks
pub type Depth = units.Depth
pub type Metres = units.Metres

// What the loggers measured.
pub type Reading = logbook.Reading
pub type Logbook = logbook.Logbook
pub type Site = logbook.Site
pub type Series = logbook.Series
pub type Tally = logbook.Tally
pub type Average = average.Average
pub type CsvReader = logger_csv.Reader
pub type CsvError = logger_csv.Error
pub type CsvProblem = logger_csv.Problem

// What the team chooses.
pub type Policy = assess.Policy
pub type Scale = levels.Scale
pub type ScaleError = levels.ScaleError
pub type Threshold = levels.Threshold
pub type DepthBand = assess.DepthBand
pub type MinExcess = heat.MinExcess
pub type WindowDays = window.WindowDays
pub const usual_window_days = assess.usual_window_days

// What it's told.
pub type Assessment = assess.Assessment
pub type Finding = assess.Finding
pub type Baseline = baseline.Baseline
pub type Stress = assess.Stress
pub type Bounds = heat.Bounds
pub type Verdict = levels.Verdict
pub type Level = levels.Level
pub type Rise = outlook.Rise
pub type Gaps = assess.Gaps
pub type LeftOut = assess.LeftOut
pub type Reason = assess.Reason

// Assesses every site in `readings` as of `today`, in order of name.
pub fn assess_sites(readings: Logbook, policy: Policy, today: Date) -> List<Assessment> {
  assess.sites(readings, policy, today)
}

// Puts an assessment into words. `scale` is the one that it was made with.
pub fn report_site(assessment: Assessment, scale: Scale) -> Text { report.site(assessment, scale) }
