#!/bin/sh
# Games already use the usual herds' pictures, so they mustn't change by a byte.
set -eu

# Runs the built program, and prints a checksum of its listing and of every file that's listed.
checksum_of() {
  "$PROGRAM" "$@" --width 700 --out pictures > listing
  (cd pictures && cat ../listing $(cut -d ' ' -f 1 ../listing)) | cksum
  rm -r pictures
}

# These herds have seven, five and six animals.
test "$(checksum_of 1)" = "4126398203 25752167"
test "$(checksum_of 2)" = "909452255 18674029"
test "$(checksum_of 17)" = "2284260643 22213099"

# Listing a usual herd's species, in their usual order, changes nothing either.
test "$(checksum_of 2 --animals camel,horse,elephant,peacock,lion)" = "909452255 18674029"

# Nor does asking for the usual background.
test "$(checksum_of 1 --background 33363d)" = "4126398203 25752167"
