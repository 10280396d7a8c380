#!/bin/sh
# The other tests run on one thread, a lane at a time. This runs the real vector code on all cores.
# The benchmark panics if a count is wrong or a step on a path is too hard.
# Any arguments are passed on to `stet build`.
set -e
folder=$(mktemp -d)
trap 'rm -r "$folder"' EXIT

stet build bench/main.stet "$@" -o "$folder/bench"
"$folder/bench" check > "$folder/report"
cat "$folder/report"

# These are the digests of all the answers. Only a change to the rules should change them.
grep -qx 'digest: 1090707bc6fe1724' "$folder/report"
grep -qx 'digest with glossaries: ad39548df9af9c14' "$folder/report"
