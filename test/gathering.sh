#!/bin/sh
# Checks in the optimized build that 1,000 reports of 1,000 winners are soon gathered, in any order.
set -e
mkdir -p tmp
stet build bench/gathering.stet -o tmp/gathering --quiet
tmp/gathering
