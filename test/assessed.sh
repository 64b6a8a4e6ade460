#!/bin/sh
# Runs academy.py with about three assessments a year for each student.
exec "$(dirname "$0")/academy.py" 100000 200 730 1200
