#!/bin/sh
# Checks in the optimized build that what follows a NaN in a batch adds little to the batch's time.
set -e
mkdir -p tmp
stet build bench/refusals.stet -o tmp/refusals --quiet
tmp/refusals
