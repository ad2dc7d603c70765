#!/bin/sh
# Runs the built program, $PROGRAM, on the example in README.md.
set -eu
example=$(dirname "$0")/../example

"$PROGRAM" "$example/stars.csv" --camera "$example/camera.txt" --blur "$example/blur.txt" \
  --target quasar --seconds 60 --center 83.6,22 --angles 0:165:15 --out previews > report
cat report
grep -q '^Recommended angle: ' report
