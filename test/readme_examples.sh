#!/bin/sh
# Runs each program in README.md, and compares what it prints with the text that follows it there.
set -eu
folder=tmp/readme
rm -rf "$folder"
mkdir -p "$folder"
trap 'rm -rf "$folder"' EXIT

# Inside the package, it's imported without the scope that a user gives it.
sed 's#^import headset/#import #' README.md | awk -v folder="$folder" '
  /^```stet$/ { file = folder "/example_" ++count ".stet"; next }
  /^```text$/ { file = folder "/example_" count ".txt"; next }
  /^```$/ { file = ""; next }
  file != "" { print > file }
'

for program in "$folder"/*.stet; do
  stet run "$program" > "$folder/printed"
  diff "${program%.stet}.txt" "$folder/printed"
done
