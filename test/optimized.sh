#!/bin/sh
# Runs the tests again in the optimized build, where the vector code uses this processor's real
# instructions. They include the comparisons with a plain sort.
set -e
stet test --optimized
