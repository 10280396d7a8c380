#!/bin/sh
# Runs large_school.sh on the vector code that most computers use, even if this one has AVX-512.
exec sh test/large_school.sh --no-avx512
