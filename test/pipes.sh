#!/bin/sh
# Runs the built program, $PROGRAM, with readers that stop reading.
set -eu

"$PROGRAM" 1 --width 300 --out whole > listing
test "$(ls whole | wc -l)" -eq 8

"$PROGRAM" 1 --width 300 --out head | head -1 > first
head -1 listing | diff - first
diff -r whole head

"$PROGRAM" 1 --width 300 --out grep | grep -q unicorn
diff -r whole grep

"$PROGRAM" 1 --width 300 --out both 2>&1 | head -1 > first
head -1 listing | diff - first
diff -r whole both

# Descriptor 4 is a pipe whose reader has already gone, so what follows doesn't depend on timing.
mkfifo pipe
exec 3<> pipe 4> pipe 3<&-

# Runs the program, and checks its exit code.
exits_with() {
  wanted=$1 code=0
  shift
  "$PROGRAM" "$@" || code=$?
  test "$code" -eq "$wanted"
}

exits_with 141 1 --width 300 --out closed >&4 2>&4
diff -r whole closed

mkdir -p blocked/lion.ppm/in-the-way
exits_with 1 2 --width 60 -a horse,lion --out blocked >&4 2> errors
grep -q lion.ppm errors

# A listing that's lost in any other way is reported.
exits_with 101 1 --width 300 --out lost >&- 2> errors
grep -q "standard output" errors
diff -r whole lost

# A warning that nobody reads changes nothing.
"$PROGRAM" 2 --width 60 -a camel,lion -b ffffff --out warned > listing 2> errors
grep -q camel.ppm errors
exits_with 0 2 --width 60 -a camel,lion -b ffffff --out unwarned > again 2>&4
diff listing again
diff -r warned unwarned
