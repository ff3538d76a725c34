#!/bin/sh
# Adds the library to a new project, as README.md says to, and runs example/library.stet there.
set -eu
project=$(cd "$(dirname "$0")/.." && pwd)
scratch=$(mktemp -d)
trap 'rm -rf "$scratch"' EXIT

stet new "$scratch/app" tool empty
cd "$scratch/app"
stet add "$project" team/reef
sed 's#^import reef #import team/reef #' "$project/example/library.stet" > src/main.stet
stet run > report
diff - report <<'END'
Heron: alert 1
  heat      6.00 °C-weeks
  next      alert 2 isn't reached by any number of days like today
  today     27.5 °C
  baseline  27 °C in January, with at least 28 days logged for each month
  depths    3 m
  gaps      none

END
