#!/bin/sh
# Checks in the optimized build that the cutoff turns items away at almost no cost.
set -e
mkdir -p tmp
stet build bench/cutoff.stet -o tmp/cutoff --quiet
tmp/cutoff
