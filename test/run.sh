#!/bin/sh
# Runs the built program on twelve years of hourly readings at five sites and two depths: over a
# million rows. Site N's February is 28 °C in the baseline years, and N degrees warmer in 2024.
set -eu
scratch=$(mktemp -d)
trap 'rm -rf "$scratch"' EXIT
cd "$scratch"

awk 'BEGIN {
  split("31 28 31 30 31 30 31 31 30 31 30 31", month_days)
  print "site,depth,time,temperature"
  for (site = 0; site < 5; site++) for (depth = 2; depth <= 9; depth += 7)
    for (year = 2013; year <= 2024; year++) for (month = 1; month <= 12; month++)
      for (day = 1; day <= month_days[month]; day++) for (hour = 0; hour < 24; hour++) {
        mean = month != 2 ? 25 : year == 2024 ? 28 + site : 28
        printf "Site %d,%d,%d-%02d-%02dT%02d:00:00+10:00,%.2f\n",
          site, depth, year, month, day, hour, mean + (hour - 11.5) / 10
      }
}' > readings.csv

"$PROGRAM" readings.csv --baseline 2013-2022 --plausible 18 35 --today 2024-02-28 \
  --threshold 'alert 1=4' --threshold 'alert 2=8' > report
grep -E '^Site|^  (heat|next)' report > summary
diff - summary <<'END'
Site 0: no alert
  heat      0.00 °C-weeks
  next      alert 1 isn't reached by any number of days like today
Site 1: alert 1
  heat      4.00 °C-weeks
  next      alert 2 after 28 more days like today
Site 2: alert 2
  heat      8.00 °C-weeks
  next      there is no higher level
Site 3: alert 2
  heat      12.00 °C-weeks
  next      there is no higher level
Site 4: alert 2
  heat      16.00 °C-weeks
  next      there is no higher level
END
