#!/bin/sh
# Runs a million games, which is the limit, through the built server, in a few shapes. It takes
# several minutes. PROGRAM has to be the server's full path, and PORT a free port.
set -e
script="$(cd "$(dirname "$0")/.." && pwd)/test/academy.py"
folder=$(mktemp -d)
trap 'rm -rf "$folder"' EXIT
cd "$folder"

for students_and_days in "2000 3650" "1000000 365" "2 3650"; do
  echo "students and days: $students_and_days"
  "$script" 1000000 $students_and_days
  rm -r data
done
