#!/bin/sh
# Runs a tenth of the ranking benchmark in the optimized build, with AVX-512 and without, since
# other tests run vector code a lane at a time. The checksums of the winners are those that the
# package gave before it was tuned.
set -e
mkdir -p tmp
for flag in "" --no-avx512; do
  stet build bench/ranking.stet -o tmp/ranking --quiet $flag
  tmp/ranking 10 > tmp/ranking.txt
  awk 'NR > 2 { print $1, $6 }' tmp/ranking.txt > tmp/ranking.sums
  diff - tmp/ranking.sums <<END
billion d63784620a923478
searches d617da54f5de34fb
pages 038c436f7c9d77b7
feed f9d27fae905b8a64
steep_feed 740a2783ae581f7a
END
done
