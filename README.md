# Reef heat stress levels

A Stet library, and a small command, that give each reef site a heat stress level. It finds the
site's warmest normal month, adds up the warmth above it over a moving window, and bounds any gaps
by the team's plausible temperatures. It reports a level or a range of levels, and how many more
days like today would raise it.

## The command

Build it with `stet release -o out/reef-heat`. The example's readings are made up, and cover a
fortnight.

    out/reef-heat example/readings.csv --baseline 2019 --plausible 20 33 --window 14 \
      --threshold watch=1 --threshold warning=2 --threshold alert=4

prints

    Heat stress on 2024-03-14, over 14 days

    North Reef: warning
      heat      2.45 °C-weeks
      next      alert after 7 more days like today
      today     30.6 °C
      baseline  28.4 °C in February, with at least 1 day logged for each month
      depths    3 m
      gaps      none

    South Reef: between watch and warning
      heat      1.17 to 3.65 °C-weeks
      next      warning may be reached already, and is certain after 5 more days like today
      next      alert after 2 more days like today at the soonest, or perhaps never
      today     28.7 °C
      baseline  27.2 °C in February, with at least 1 day logged for each month
      depths    5 m
      gaps      3 days; unusable readings: 1 in the window, 0 in the baseline years

It reads any number of CSV files, or else standard input. Each has the columns `site`, `depth` (metres),
`time` (`2024-03-14`, with or without a time of day) and `temperature` (°C), and may have others.

| Option | Meaning |
|-|-|
| `--baseline YEARS` | The baseline years, such as `2012-2015,2018`. |
| `--plausible LOW HIGH` | What a gap may have held. Readings outside it are set aside and counted. |
| `--threshold NAME=WEEKS` | A level and the °C-weeks at which it starts. Give each, lowest first. |
| `--today DATE` | The day to assess. The default is the last date in the readings. |
| `--window DAYS` | The window, which ends with today. The default is 84. |
| `--min-excess DEGREES` | Days that are less warm than this above the baseline add nothing. The default is 0. NOAA uses 1. |
| `--depths FROM TO` | Use only this band of depths, as when a logger has been retired. |

It exits with 1 for a mistake in the readings, 2 for a wrong option or an unreadable file, and 3 if
the report couldn't be written. NOTES.md has the finer rules, and the questions that the spec leaves open.

## The library

It's in src/reef/, and touches no files or clock. Add each `Reading` to a `Logbook`, or pass it CSV
through `logger_csv.Reader`. Then `assess.sites(logbook, policy, today)` returns each site's
`Assessment` as data, which `report.site` can put into words. example/library.stet is a whole program.

## What's proved and what's tested

These are proved, for every call that returns:

- Cool days never cancel heat: a window holds at least the heat of any spell inside it.
- A level is single exactly when both bounds give the same one.
- Whatever each day's temperature really was within its range, the true heat and level are inside
  the reported ones. A day's range holds the true mean of the site's depths, whatever plausible
  temperatures the silent ones had.
- The days to the next level are the fewest that reach it as old days leave the window, and the
  true count lies between the soonest and the latest.
- The window has each calendar day once. A reading changes no other day at its depth, and an
  implausible one changes no temperature.
- No month's normal at a site is warmer than its baseline, which is the normal of the month named.

These are only tested: filing readings by site, depth and date, working out the monthly normals,
choosing the depths, joining the steps above in `assess.sites`, reading CSV and options, and the
report's wording. The tests compare whole assessments with a plain model, and run the built command
on a million readings.
