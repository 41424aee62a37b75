#!/bin/sh
# Runs each example in README.md, and compares what it prints with the block that follows it. They
# import the package by its own name here, since adding it to another project takes half a minute.
set -eu

examples=tmp/readme
rm -rf "$examples"
mkdir -p "$examples"

awk -v folder="$examples" '
  /^```stet$/ { count += 1; file = folder "/example" count ".stet"; next }
  /^```text$/ { file = folder "/example" count ".txt"; next }
  /^```/ { file = "" }
  file != "" { sub("import pen/proofmarks", "import proofmarks"); print > file }
' README.md

for example in "$examples"/*.stet; do
  stet run "$example" > "$examples/printed"
  diff "${example%.stet}.txt" "$examples/printed"
done
