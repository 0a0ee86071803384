#!/bin/sh
# Limits twenty minutes of short clips, and fails if a result is wrong or takes too long.
set -e

stet build bench/joins.stet -o tmp/joins
tmp/joins
