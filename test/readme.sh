#!/bin/sh
# Runs each example in README.md, and checks that it prints what its comments say.
set -eu

mkdir -p tmp
folder=$(mktemp -d tmp/readme.XXXXXX)
trap 'rm -rf "$folder"' EXIT

sed 's|import club/|import |' README.md | awk -v folder="$folder" '
  /^```stet/ { file = folder "/example" ++count ".stet"; next }
  /^```/ { file = "" }
  file { print > file }'

for example in "$folder"/*.stet; do
  sed -n 's|.*Console.print(.*// \([^,]*\).*|\1|p' "$example" > "$folder/expected"
  stet run "$example" > "$folder/printed"
  diff "$folder/expected" "$folder/printed"
done
