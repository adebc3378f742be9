#!/bin/sh
# Runs costly rehearsals at full size. The program panics at a wrong answer, or if it's too slow, so
# it needs an optimized build.
set -e
stet build tests/programs/rehearsals.stet -o tmp/rehearsals_test
tmp/rehearsals_test
