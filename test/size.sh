#!/bin/sh
# Runs thirty workers on real threads over a large heap. The benchmark panics at a wrong answer.
set -e
stet build bench/main.stet -o tmp/size_test
tmp/size_test 1024
