#!/bin/sh
# Draws a chosen herd of four, which has the most cut-outs, at the greatest width that's allowed.
# It takes about a minute, so the gate doesn't run it. Run it in an empty folder, with $PROGRAM set
# to the built program.
set -eu

seed=-9223372036854775808
"$PROGRAM" $seed --width 6000 --animals peacock:9223372036854775807,elephant,lion,camel > listing
test "$(wc -l < listing)" -eq 5
test "$(wc -c < herd/$seed-chosen/migration.ppm)" -eq $((17 + 6000 * 4000 * 3))
