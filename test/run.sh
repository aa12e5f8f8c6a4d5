#!/bin/sh
# Runs the built program, $PROGRAM, in an empty folder.
set -eu

"$PROGRAM" 1
test "$(head -c 2 herd/horse.ppm)" = P6
"$PROGRAM" --help | grep -q usage
