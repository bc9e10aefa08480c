#!/bin/sh
# Runs each example in README.md, and compares what it prints with the text that follows it there.
set -eu

folder=tmp/readme
rm -rf "$folder"
mkdir -p "$folder"

# A user adds the package as ui/sticky, but in its own folder it's just sticky.
awk -v folder="$folder" '
  /^```stet$/ { count += 1; file = folder "/example" count ".stet"; next }
  /^```text$/ { file = folder "/example" count ".expected"; next }
  /^```$/ { file = ""; next }
  file != "" { sub(/^import ui\/sticky/, "import sticky"); print > file }
' README.md

for example in "$folder"/*.stet; do
  stet run "$example" > "${example%.stet}.printed"
  diff "${example%.stet}.expected" "${example%.stet}.printed"
done

rm -rf "$folder"
