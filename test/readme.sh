#!/bin/sh
# Runs each program in README.md, and checks that it prints just the text that's shown after it.
set -e
rm -rf tmp/readme
mkdir -p tmp/readme
awk '
  /^```stet$/ { file = "tmp/readme/example" ++count ".stet"; next }
  /^```text$/ { file = "tmp/readme/example" count ".shown"; next }
  /^```$/ { file = "" }
  file { sub("local/bestfew", "bestfew"); print > file }
' README.md
for example in tmp/readme/*.stet; do
  stet run "$example" > "${example%.stet}.printed"
  diff "${example%.stet}.shown" "${example%.stet}.printed"
done
