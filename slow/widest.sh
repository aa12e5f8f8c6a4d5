#!/bin/sh
# Draws a herd of seven, the largest, at the greatest width that's allowed.
# It takes about a minute, so the gate doesn't run it. Run it in an empty folder, with $PROGRAM set
# to the built program.
set -eu

"$PROGRAM" 1 --width 6000 > listing
test "$(wc -l < listing)" -eq 8
test "$(head -n 2 herd/1/migration.ppm | tail -n 1)" = "6000 4000"
test "$(wc -c < herd/1/migration.ppm)" -eq $((17 + 6000 * 4000 * 3))
