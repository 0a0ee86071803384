#!/bin/sh
# Runs the optimised benchmarks, which fail if a result is wrong or takes too long.
set -e

stet build bench/limiter_and_maximum.stet -o tmp/limiter_and_maximum
tmp/limiter_and_maximum

# This is in the same script so that the two aren't timed side by side.
stet build bench/scaling.stet -o tmp/scaling
tmp/scaling
