#!/bin/sh
# Compares the built package with the plain version. The program panics if an answer differs.
# Any arguments are passed on to `stet build`.
set -e
folder=$(mktemp -d)
trap 'rm -r "$folder"' EXIT

stet build compare/main.stet "$@" -o "$folder/compare"
"$folder/compare"
