# Reef heat stress levels

A Stet library, and a small command, that give each reef site a heat stress level. It finds the
site's warmest normal month, adds up the warmth above it over a moving window, and bounds any gaps
by the team's plausible temperatures. It reports a level or a range of levels, and how many more
days like today would raise it.

## The command

`stet release` builds it as out/reef-heat. The example's readings are made up, and cover a fortnight.

    out/reef-heat example/readings.csv --baseline 2019 --plausible 20 33 --window 14 \
      --threshold watch=1 --threshold warning=2 --threshold alert=4

prints

    Heat stress on 2024-03-14, over 14 days

    North Reef: warning
      heat      2.45 °C-weeks
      next      alert after 7 more days like today
      today     30.6 °C
      baseline  28.4 °C in February, with at least 1 day logged for each month
      depths    3 m
      gaps      none

    South Reef: between watch and warning
      heat      1.17 to 3.65 °C-weeks
      next      warning may be reached already, and is certain after 5 more days like today
      next      alert after 2 more days like today at the soonest, or perhaps never
      today     28.7 °C
      baseline  27.2 °C in February, with at least 1 day logged for each month
      depths    5 m
      gaps      3 days; unusable readings: 1 in the window, 0 in the baseline years

It reads any number of CSV files, or else standard input. Each has the columns `site`, `depth` (metres),
`time` (`2024-03-14`, with or without a time of day) and `temperature` (°C), and may have others.

| Option | Meaning |
|-|-|
| `--baseline YEARS` | The baseline years, such as `2012-2015,2018`. |
| `--plausible LOW HIGH` | What a gap may have held. Readings outside it are set aside and counted. |
| `--threshold NAME=WEEKS` | A level and the °C-weeks at which it starts. Give each, lowest first. |
| `--today DATE` | The day to assess. The default is the last date in the readings. |
| `--window DAYS` | The window, which ends with today. The default is 84. |
| `--min-excess DEGREES` | Days that are less warm than this above the baseline add nothing. The default is 0. NOAA uses 1. |
| `--depths FROM TO` | Use only this band of depths, as when a logger has been retired. |

It exits with 1 for a mistake in the readings, 2 for a wrong option or an unreadable file, and 3 if
the report couldn't be written. NOTES.md has the finer rules, and the questions that the spec leaves open.

## The library

In your own project, run `stet add THIS_FOLDER team/reef`, and write `import team/reef`. reef.stet
lists all that it offers, and it touches no files or clock.

Add each `Reading` to a `Logbook`, or pass it CSV through a `CsvReader`. Then
`reef.assess_sites(logbook, policy, today)` returns each site's `Assessment` as data, which
`reef.report_site` can put into words. example/library.stet is a whole program.

## What's proved and what's tested

The proofs run from `Logbook.add` to the answer of `assess.sites`, which `reef.assess_sites` passes on,
and cover every call that returns. src/reef/assess_rules.stet says what a right assessment is, and
assess_promises.stet beside it says what follows for a team. These are proved:

- **Each day counts once.** A depth's temperature for a day is the mean of the plausible readings
  for that site, depth and date, and of no others. Each measured day of the baseline years weighs
  the same in its month's normal, each depth weighs the same at its site, and the window has each
  calendar day once.
- **A site is judged by its own readings.** Every site that has a reading is assessed once. Its
  baseline is its own warmest normal month, and the baseline and the window use the same depths.
- **A level needs a full baseline.** A depth takes part exactly when it's in the chosen band and has
  a plausible reading in each of the twelve months of the baseline years. The others are listed as
  left out. A site gets a level exactly when some depth takes part.
- **Cool days never cancel heat.** Each bound is the sum of its days' excess over the baseline, and
  a window holds at least the heat of any spell inside it.
- **A level is single exactly when both bounds give the same one.** The bounds are the heat with
  every gap at the coolest, and at the warmest, plausible temperature. With no gaps they're equal.
- **The truth is never ruled out.** Whatever plausible temperatures the silent depths had in the
  window, the true heat, level and days to each next level are inside the reported ranges.
- **The days to the next level** are, for each bound, the fewest that reach it as old days leave the
  window. The count of days with a gap is exact too.

Those rules take the baseline, and each day that has a plausible reading, as they were measured. So
even a single level can be too low, in these ways (NOTES.md has an example of each):

- Missing hours within a day, and gaps in the baseline years, aren't bounded. The default day is
  often only partly logged, so give the last whole day as `--today`.
- A day's mean counts a repeated row again, and leaves out real readings above the plausible range.
- Heat is measured on the mean of the depths that take part. A cool depth can offset a warm one, and
  a warm one may be left out.

These are only tested:

- Reading CSV and options, the default day, and passing those to the library.
- The report's wording, and the exit codes. It prints both bounds of the heat rounded down to 0.01.
- The reason that's given for a depth that is left out, the reported counts of unusable readings,
  and the fewest days that a normal rests on.
- Which thresholds are refused. It's proved that those which are accepted rise.
- That nothing panics. Sums, indexes and each `require` that the compiler can't prove safe are
  checked at run time, so an overflow would stop the run and not give a wrong level.

The tests compare every field of an assessment with a plain model (src/reef/model.tests), both
through the library and through the command. Their made-up surveys have several sites and depths,
incomplete baselines, unusable readings, and windows across a year's end or a leap day. Scripts run
the built command on the example above, and on a million readings, and the library from another project.
