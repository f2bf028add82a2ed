#!/bin/sh
# Runs each program in README.md, so that what it suggests is known to compile.
set -e
rm -rf tmp/readme
mkdir -p tmp/readme
awk '
  /^```stet$/ { file = "tmp/readme/example" ++count ".stet"; next }
  /^```$/ { file = "" }
  file { sub("local/bestfew", "bestfew"); print > file }
' README.md
for example in tmp/readme/*.stet; do
  stet run "$example"
done
