#!/bin/sh
# Checks the memory and time that large schools take. The program panics if a check fails.
# Any arguments are the seeds of the histories to try, in place of some that are known to be costly.
set -e
folder=$(mktemp -d)
trap 'rm -r "$folder"' EXIT

stet build scale/main.stet -o "$folder/scale"
for check in sentences repeats memory table recommend; do "$folder/scale" "$check"; done

# On one core, the figures don't depend on how the runtime hands memory to its threads.
export STET_CORES=1
"$folder/scale" doublings
for seed in ${*:-3 6 7 12 17 18 19 24 96 114}; do
  "$folder/scale" memory "$seed"
  "$folder/scale" table "$seed"
done
