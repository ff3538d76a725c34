// These tests run the real main on a simulated machine.
import server/scenarios { CommandResult, run_command, start_command, write_file }
import /src/reef/model
import /src/reef/surveys { Row, Survey }

const header = "site,depth,time,temperature\n"
const team = "--baseline 2015 --plausible 20 34 --threshold watch=1 --threshold alert=2"

// Heron's warmest normal month is February, at 28 °C.
fn past() -> Text {
  var text = Text(header)
  for month in 1..=12 {
    text.add("Heron,2,2015-{month.zero_pad(2)}-15,{if month == 2 { 28 } else { 25 }}\n")
  }

  text
}

// The days are 0.5, 6, an unknown amount and 2 degrees warm. The last is the mean of two readings.
const recent = header
  + "Heron,2,2024-03-01,28.5\nHeron,2,2024-03-02,34\nHeron,2,2024-03-03,-9999\n"
  + "Heron,2,2024-03-04 03:00,29\nHeron,2,2024-03-04 15:00,31\n"

fn with_tool(scene: fn()) {
  baseline = past()
  bad = header + "a,2,x,28\n"
  scenarios.run(
    main,
    autostart: false,
    files: [("past", baseline), ("recent", recent), ("bad", bad)],
    scene,
  )
}

test "several files make one report, as of their last day" with scenarios {
  expected = """
    Heat stress on 2024-03-04, over 4 days

    Heron: between watch and alert
      heat      1.21 to 2.07 °C-weeks
      next      alert may be reached already, or never with days like today
      today     30 °C
      baseline  28 °C in February, with at least 1 day logged for each month
      depths    2 m
      gaps      1 day; unusable readings: 1 in the window, 0 in the baseline years

    """
  with_tool(() => {
    expect run_command("recent past {team} --window 4") == CommandResult { stdout: expected }
  })
}

test "the day and the smallest excess can be chosen" with scenarios {
  with_tool(() => {
    command = "past recent {team} --window 2 --today 2024-03-02"
    expect run_command(command).stdout.contains("Heron: no alert\n  heat      0.92 °C-weeks\n")
    expect run_command("{command} --min-excess 1").stdout.contains("  heat      0.85 °C-weeks\n")
  })
}

test "standard input is read, and a site with no baseline gets no level" with scenarios {
  expected = """
    Heat stress on 2024-03-04, over 84 days

    Heron: no level, since every depth is left out
      left out  2 m has no baseline readings

    """
  with_tool(() => {
    expect run_command(team, input: recent) == CommandResult { stdout: expected }
  })
}

test "depths outside the chosen band are named" with scenarios {
  with_tool(() => {
    expect run_command("past recent {team} --depths 5 10").stdout.ends_with(
      "Heron: no level, since every depth is left out\n  left out  2 m is outside the chosen depths\n"
    )
  })
}

test "a plausible range may be a single temperature" with scenarios {
  with_tool(() => {
    expect run_command("past --baseline 2015 --plausible 25 25 --threshold a=1").stdout.ends_with(
      "  left out  2 m has no usable baseline readings for February; unusable readings: 1 in the baseline years\n"
    )
  })
}

test "a depth that was logged in °F isn't said to have no readings" with scenarios {
  var fahrenheit = Text(header)
  for month in 1..=12 { fahrenheit.add("Heron,2,2015-{month.zero_pad(2)}-15,77\n") }

  with_tool(() => {
    expect run_command(team, input: fahrenheit).stdout.ends_with(
      "  left out  2 m has no usable baseline readings; unusable readings: 12 in the baseline years\n"
    )
  })
}

test "baseline years are single years and spans" {
  expect parse_years("2012-2014,2018, 2013") == Set.of([2012, 2013, 2014, 2018])
  expect parse_years(each("", "2015,", "2015-", "2016-2015", "15-19", "2015-2016-2017")) is none
}

fn refusal(exit_code: u8, message: Str) -> CommandResult {
  CommandResult { exit_code, stderr: "reef-heat: {message}\n" }
}

test "bad readings give no report at all" with scenarios {
  with_tool(() => {
    expect run_command("past bad {team}")
      == refusal(1, "bad: line 2: the time isn't like 2024-02-29 or 2024-02-29 13:30")
    expect run_command(team, input: header) == refusal(1, "there are no readings")
    expect run_command("past x {team}") == refusal(2, "\"x\": no such file or folder")
  })
}

test "settings that make no sense are refused" with scenarios {
  with_tool(() => {
    expect run_command("past --baseline 2015 --plausible 34 20 --threshold a=1")
      == refusal(2, "--plausible: LOW is above HIGH")
    expect run_command("past --baseline 2015 --plausible 20 34")
      == refusal(2, "--threshold: there are no thresholds")
    expect run_command("past --baseline soon --plausible 20 34 --threshold a=1")
      == refusal(2, "--baseline: expected years such as 2012-2015,2018")
    expect run_command("past {team} --depths 9 2") == refusal(2, "--depths: FROM is deeper than TO")
    expect run_command("past {team} --baseline 2016").exit_code == 2
    for wrong in [
      "--window 0", "--min-excess -1", "--today 2023-02-29", "--threshold b=1", "--depths 9 2",
    ] {
      expect run_command("past {team} {wrong}").exit_code == 2
    }
  })
}

test "a mistake on standard input says so" with scenarios {
  with_tool(() => {
    expect run_command(team, input: header + "a,2,2024-03-01,warm\n")
      == refusal(1, "standard input: line 2: the temperature isn't a number, NA, NaN or blank")
    expect run_command(team, input: header + "a,2,2024-03-01,28\n\"a")
      == refusal(1, "standard input: line 3: a quote isn't closed")
  })
}

test "a reader that goes away ends the tool with 141" with scenarios {
  with_tool(() => {
    process = start_command("past {team}")
    process.close_output()
    expect process.wait_for_exit(1m) == 141
  })
}

// Returns the survey's options, apart from the day.
fn options_of(survey: Survey) -> Text {
  policy = survey.policy
  years = policy.baseline_years.map(year => "{year}").join(",")
  var options = "--baseline {years} --plausible {survey.plausible.low} {survey.plausible.high}"
  options += " --window {policy.window_days} --min-excess {policy.min_excess}"
  for level in policy.scale.thresholds { options += " --threshold '{level.name}={level.at}'" }
  if policy.depths is some(band) { options += " --depths {band.shallowest} {band.deepest}" }
  options
}

fn cell(temperature: Celsius?) -> Text { temperature.map(value => value.text()) else "NA" }

// The two files have their columns in different orders, and different ends to their lines.
fn write_files(rows: [Row]) {
  var first = Text(header), second = "temperature,logger,time,depth,site\r\n"
  for i, row in rows {
    if i < rows.size / 2 {
      first += "{row.site},{row.depth},{row.date},{cell(row.temperature)}\n"
    } else {
      second += "{cell(row.temperature)},L{i},{row.date}T00:30+10:00,{row.depth},{row.site}\r\n"
    }
  }

  write_file("first", first)
  write_file("second", second)
}

test "the command reports what the model finds, for any files and options" (
  seed: Int,
  is_day_given: Bool,
) with scenarios {
  var survey = surveys.draw(seed)
  if not is_day_given {
    survey.today = survey.rows.map(row => row.date).max() else panic("no rows")
  }

  days = survey.policy.window_days
  var expected =
    "Heat stress on {survey.today}, over {days} {if days == 1 { "day" } else { "days" }}\n"
  for one in model.expected(survey) { expected += "\n{reef.report_site(one, survey.policy.scale)}" }

  day: Text = if is_day_given { "--today {survey.today}" } else { "" }
  with_tool(() => {
    write_files(survey.rows)
    expect run_command("first second {options_of(survey)} {day}")
      == CommandResult { stdout: expected }
  })
}
