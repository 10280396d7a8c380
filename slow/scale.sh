#!/bin/sh
# Runs test/scale.sh with more histories. The last few were the costliest in a longer search.
exec sh test/scale.sh $(seq 24) 35 40 96 114 118
