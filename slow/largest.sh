#!/bin/sh
# Runs a million games and assessments, which is the limit, through the built server, in a few
# shapes. It takes several minutes. PROGRAM has to be the server's full path, and PORT a free port.
set -e
scripts="$(cd "$(dirname "$0")/.." && pwd)/test"
folder=$(mktemp -d)
trap 'rm -rf "$folder"' EXIT
cd "$folder"

for sizes in \
  "1000000 2000 3650 0" "1000000 1000000 365 0" "1000000 2 3650 0" \
  "940000 2000 3650 60000" "2 1000000 365 999998" "2 2 3650 999998"
do
  echo "games, students, days and assessments: $sizes"
  "$scripts/academy.py" $sizes
  rm -r data
done

"$scripts/one_assessment.py" 1000000
