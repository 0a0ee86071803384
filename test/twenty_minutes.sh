#!/bin/sh
# Runs the optimised benchmark, which fails if a result is wrong or takes too long.
set -e

stet build bench/main.stet -o tmp/bench
tmp/bench
