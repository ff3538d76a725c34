// The command that drives the library. It exits with 1 for a mistake in the readings, 2 for a wrong
// option or a file that can't be read, and 3 if the report couldn't be written.
import cli
import io
import reef {
  Celsius, CsvError, CsvReader, DegreeWeeks, Depth, DepthBand, Logbook, MinExcess, Policy, Scale,
  TemperatureRange, Threshold, WindowDays,
}
import system
import time { Date, Year }

// Reports each reef site's heat stress level, from CSV with the columns site, depth, time and
// temperature.
data Options {
  files: List<cli.File>,  // logger files, or else standard input
  baseline: Text,  // the baseline years, such as 2012-2015,2018
  plausible: (Celsius, Celsius),  // the coolest and the warmest that the water could be, in °C
  thresholds: List<(Text, DegreeWeeks)>,  // a level and its °C-weeks. Give each, lowest first
  today: Date?,  // the day to assess, or else the last one in the readings
  window_days: WindowDays = reef.usual_window_days,  // how long heat stays in the window
  min_excess: MinExcess = 0,  // the smallest daily excess that counts, in °C
  depths: (Depth, Depth)?,  // use only the loggers in this band, in metres
}

Options is cli.Cli {
  files as "FILE",
  baseline as "--baseline YEARS",
  plausible as "--plausible LOW HIGH",
  thresholds as "--threshold NAME=WEEKS",
  today as "--today DATE",
  window_days as "--window DAYS",
  min_excess as "--min-excess DEGREES",
  depths as "--depths FROM TO"
}

data Failure { exit_code: u8, message: Text }

fn wrong_option(message: Str) -> Failure { Failure { exit_code: 2, message } }

fn parse_year(text: Str) -> Year? {
  if text.size == 4 { Year.of(try text.parse_digits(10)) } else { none }
}

fn parse_years(text: Str) -> Set<Year>? {
  var years = Set<Year>()
  for span in text.split(',') {
    (from, to) = span.cut('-')
    first = try parse_year(from.trim())
    last = try parse_year((to else from).trim())
    if last < first { return none }
    for year in first..=last { _ = years.add(year) }
  }

  years
}

fn Options.policy(self) -> Policy {
  baseline_years = parse_years(@baseline)
    else fail wrong_option("--baseline: expected years such as 2012-2015,2018")
  scale = Scale(@thresholds.map(((name, at)) => Threshold { name, at })) catch e {
    fail wrong_option("--threshold: {e}")
  }

  Policy {
    baseline_years,
    scale,
    window_days: @window_days,
    min_excess: @min_excess,
    depths: @depth_band(),
  }
}

fn Options.depth_band(self) -> DepthBand? {
  (shallowest, deepest) = try @depths
  if shallowest > deepest { fail wrong_option("--depths: FROM is deeper than TO") }
  DepthBand { shallowest, deepest }
}

fn Options.plausible_range(self) -> TemperatureRange {
  (low, high) = @plausible
  if low > high { fail wrong_option("--plausible: LOW is above HIGH") }
  TemperatureRange { low, high }
}

// Reads standard input if there's no file.
fn read_readings(file: cli.File?, edit logbook: Logbook) {
  var reader = CsvReader()
  {
    io.reader_or_stdin(file?.path()).each_line(line => reader.add_line(line, edit logbook))
    reader.end()
  } catch e {
    name = file?.text() else "standard input"
    fail match e {
      CsvError(mistake) => Failure { exit_code: 1, message: "{name}: {mistake}" }
      io.Error(reason) => Failure { exit_code: 2, message: "{reason}" }
    }
  }
}

fn run(options: Options) {
  policy = options.policy()
  var logbook = Logbook(options.plausible_range())
  if options.files.is_empty() { read_readings(none, edit logbook) }
  for file in options.files { read_readings(file, edit logbook) }

  last_date = logbook.last_date else fail Failure { exit_code: 1, message: "there are no readings" }
  today = options.today else last_date
  io.with_stdout(add => {
    add("Heat stress on {today}, over {policy.window_days.with_noun("day", "days")}\n")
    for assessment in reef.assess_sites(logbook, policy, today) {
      add("\n{reef.report_site(assessment, policy.scale)}")
    }
  }) catch e {
    fail Failure { exit_code: 3, message: "the report is incomplete: {e}" }
  }
}

fn main() -> u8 {
  options = cli.read<Options>("reef-heat", reject_repeats: true) catch e { return cli.report(e) }
  run(options) catch failure {
    return io.report(failure.exit_code, "reef-heat: {system.unquoted_line(failure.message)}")
  }

  0
}
