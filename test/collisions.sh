#!/bin/sh
# Checks in the optimized build that categories which collide take little longer than any others.
set -e
mkdir -p tmp
stet build bench/collisions.stet -o tmp/collisions --quiet
tmp/collisions
