#!/bin/sh
# Picks the best thousand of a billion scores in the optimized build. The benchmark panics if the
# winners differ from those of plain heaps.
set -e
mkdir -p tmp
stet build bench/main.stet -o tmp/billion --quiet
tmp/billion 1000 shuffled
tmp/billion 10
