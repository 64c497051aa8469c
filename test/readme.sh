#!/bin/sh
# Runs each example in README.md, and compares what it prints with its comments.
# It runs in the package's folder, where the package is imported without its scope.
set -eu

folder=tmp/readme
mkdir -p "$folder"
trap 'rm -rf "$folder"' EXIT
awk -v folder="$folder" '
  /^```stet/ { file = folder "/example" ++count ".stet"; next }
  /^```/ { file = "" }
  file { sub("local/privacyloss", "privacyloss"); print > file }
' README.md

for example in "$folder"/example*.stet; do
  sed -n 's|.*Console\.print(.*)  // ||p' "$example" > "$folder/expected"
  stet run "$example" > "$folder/printed"
  diff "$folder/expected" "$folder/printed"
done
