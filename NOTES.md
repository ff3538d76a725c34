# Notes

## Open questions about the spec

Each of the first six can give a single level that is too low. Their examples use hourly readings that
swing 1 °C either way each day, and alerts at 4 and 8 °C-weeks. "The warm site" is 0.7 °C above its
baseline for all 84 days, which is 8.40 °C-weeks and alert 2.

- **Is a day with only a few readings a gap?** Here it isn't: one plausible reading measures a depth for that day.
  With only its readings from before 06:00, the warm site gets "no alert" and no gaps, even if the other hours are there as `NA`.
  This is likeliest on the default day, which ends when the logger was read: cutting just that day at 06:00 turned
  "alert 1 after 5 more days like today" into never. Until it's decided, give the last whole day as `--today`.
  The alternative is to bound the missing hours, or to treat a short day as a gap. Either needs the team to say what a whole day is.
- **How do a site's depths combine?** The spec gives one level to a site, but readings come by depth.
  Here a site's temperature is the mean of its depths, each with the same weight. A depth that is
  silent on a day is a gap, so a dead shallow logger widens the range and doesn't make the site look cool.
  But a cool depth offsets a warm one: with a second depth 0.8 °C below its own normal, the warm site gets "no alert".
  The alternative is a level for each depth, with the site taking the worst. `--depths` shows one band at a time.
- **Should a depth be left out for one missing month of its baseline?** Here it is, and the report names it. If the warm
  depth above has no July, the site gets "no alert" from the cool one alone. The alternative is to bound that month's normal.
- **Should gaps in the baseline years be bounded too?** They aren't: a normal is the mean of the days
  that were logged. The report says how few days a month's normal rests on. If February was logged only on a day
  0.8 °C above its mean, the warm site gets "no alert". Bounding them would turn many single levels into ranges.
- **Should a repeated row count again?** Here it does, within its day's mean, since times of day aren't kept. So downloads that
  overlap can tilt a day: with its readings from before 06:00 given twice, the warm site gets 6.25 °C-weeks and alert 1.
  The alternative is to drop rows that repeat a site, depth, time and temperature, which takes memory for every reading.
- **What if the water really passes the top of the plausible range?** Those readings are set aside and counted, and the
  day's cooler ones stand for it. Fifteen days between 30 and 34 °C, over a baseline of 28, give alert 2 with a top of 35, and alert 1
  with a top of 32. So choose a generous top. The alternative is to treat such a day as a gap, or to refuse it.
- **How long is the window, and does a small excess count?** The spec doesn't say. The window is
  84 days, as for NOAA's Degree Heating Weeks. All warmth above the baseline counts, as the spec's
  first line reads, though NOAA drops any excess under 1 °C. The team can set both.
- **What is "raise it" for a range of levels?** For each level that the site may be at, the report gives
  the fewest and the most days like today that would reach the level above.
- **Should one stray date move the default day?** It does, for every site, even from a row with no temperature.
  A logger whose clock says 2042 turns every window into gaps. The report's first line shows the day, and `--today` overrides it.

## Rules that must always hold

1. Cool days never cancel heat that is still inside the window.
2. A site gets a single level only when both bounds agree.
3. Each day counts once, however many loggers or readings it had.
4. Whatever plausible temperatures the gaps really had, the true heat and level are inside the reported range.
5. The days until the next level allow for old heat leaving the window, and the true count is inside the reported range.
6. A site is judged against its own warmest normal month, and gets no level if that can't be known.

## Other rules

- A reading belongs to the date that is written in it, whatever its zone. Give times in the site's local time.
- Sites are told apart by their exact names, less any spaces around them in a file, and depths by their
  values to the millimetre, so give each mooring one nominal depth.
- A depth's temperature for a day is the mean of its plausible readings, from all loggers. A repeated row is one more reading.
- A depth's normal for a month is the mean of its logged days in the baseline years, even those after the day assessed.
  A site's normal is the mean of its depths' normals. Of months that tie, the first is named.
- A depth needs a usable reading in each of the twelve months of the baseline years. Otherwise it is named and
  left out of both the baseline and the window. A site with no depth left gets no level, and the command still exits with 0.
- The `gaps` line counts the unusable readings of the depths that take part. A depth that is left out for
  its baseline has its own count, for the baseline years. One outside the chosen band has none.
- A temperature that is blank, `NA`, `NaN` or implausible is an unusable reading. Its date still counts as the last date.
  Any other bad row stops the run, with its file and line, and no report is printed.
- A quoted cell may span lines, as CSV allows. So the rows between two stray quotes in one column are read as a cell, and not as readings.
- Readings and means are rounded to 0.001 °C, and a mean that is halfway goes up.
  A plausible range has to lie within -100 to 100 °C.
- A level starts exactly at its threshold, which may have two decimal places. Below the first, the level is "no alert".
- Both bounds of the heat are printed rounded down, so that neither shows a threshold that it hasn't reached.
- If today has a gap, the days like it have the same range of temperatures.
- A rise counts on the first day that the level is reached, even if the heat would fall again later.
- Sites are reported in order of name. Only `--threshold` may be repeated.
