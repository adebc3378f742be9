#!/bin/sh
# Runs costly rehearsals at full size. The program panics at a wrong answer, or if it's too slow.
set -e
stet build bench/rehearsals.stet -o tmp/rehearsals_test
tmp/rehearsals_test
