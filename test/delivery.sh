#!/bin/sh
# Limits twenty minutes of stereo, and fails if its true peak is wrong or it takes too long.
set -e

stet build bench/delivery.stet -o tmp/delivery
tmp/delivery
