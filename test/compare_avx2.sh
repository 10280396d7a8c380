#!/bin/sh
# Runs compare.sh on the vector code that most computers use, even if this one has AVX-512.
exec sh test/compare.sh --no-avx512
