#!/bin/sh
# Checks the memory and time that large schools take. The program panics if a check fails.
set -e
folder=$(mktemp -d)
trap 'rm -r "$folder"' EXIT

stet build scale/main.stet -o "$folder/scale"
"$folder/scale" sentences
"$folder/scale" memory
"$folder/scale" table
"$folder/scale" recommend
"$folder/scale" doublings

# The last few were the costliest in a longer search.
for seed in $(seq 24) 35 40 96 114 118; do
  "$folder/scale" memory "$seed"
  "$folder/scale" table "$seed"
done
