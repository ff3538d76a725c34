# Notes

## Open questions about the spec

- **How do a site's depths combine?** The spec gives one level to a site, but readings come by depth.
  Here a site's temperature is the mean of its depths, each with the same weight. A depth that is
  silent on a day is a gap, so a dead shallow logger widens the range and doesn't make the site look cool.
- **How long is the window, and does a small excess count?** The spec doesn't say. The window is
  84 days, as for NOAA's Degree Heating Weeks. All warmth above the baseline counts, as the spec's
  first line reads, though NOAA drops any excess under 1 °C. The team can set both.
- **What is "raise it" for a range of levels?** For each level that the site may be at, the report gives
  the fewest and the most days like today that would reach the level above.
- **Should gaps in the baseline years be bounded too?** They aren't: a normal is the mean of the days
  that were logged. The report says how few days a month's normal rests on.
- **Is a day with only a few readings a gap?** No. One plausible reading measures a depth for that day.

## Rules that must always hold

1. Cool days never cancel heat that is still inside the window.
2. A site gets a single level only when both bounds agree.
3. Each day counts once, however many loggers or readings it had.
4. Whatever plausible temperatures the gaps really had, the true heat and level are inside the reported range.
5. The days until the next level allow for old heat leaving the window, and the true count is inside the reported range.
6. A site is judged against its own warmest normal month, and gets no level if that can't be known.

## Other rules

- A reading belongs to the date that is written in it, whatever its zone. Give times in the site's local time.
- Sites are told apart by their exact names, less any spaces around them in a file, and depths by their
  values to the millimetre, so give each mooring one nominal depth.
- A depth's temperature for a day is the mean of its plausible readings, from all loggers. A repeated row is one more reading.
- A depth's normal for a month is the mean of its logged days in the baseline years, even those after the day assessed.
  A site's normal is the mean of its depths' normals. Of months that tie, the first is named.
- A depth needs a usable reading in each of the twelve months of the baseline years. Otherwise it is named and
  left out of both the baseline and the window. A site with no depth left gets no level, and the command still exits with 0.
- The `gaps` line counts the unusable readings of the depths that take part. A depth that is left out for
  its baseline has its own count, for the baseline years. One outside the chosen band has none.
- A temperature that is blank, `NA`, `NaN` or implausible is an unusable reading. Its date still counts as the last date.
  Any other bad row stops the run, with its file and line, and no report is printed.
- Readings and means are rounded to 0.001 °C, and a mean that is halfway goes up.
  A plausible range has to lie within -100 to 100 °C.
- A level starts exactly at its threshold, which may have two decimal places. Below the first, the level is "no alert".
- Both bounds of the heat are printed rounded down, so that neither shows a threshold that it hasn't reached.
- If today has a gap, the days like it have the same range of temperatures.
- A rise counts on the first day that the level is reached, even if the heat would fall again later.
- Sites are reported in order of name. Only `--threshold` may be repeated.
