#!/bin/sh
# Each program in README.md has to print what the page says that it does.
set -eu

mkdir -p tmp
folder=$(mktemp -d "$PWD/tmp/readme.XXXXXX")
trap 'rm -r "$folder"' EXIT

# Inside its own folder, the package is imported as `lapse`.
sed 's|club/lapse|lapse|' README.md | awk -v folder="$folder" '
  /^```stet$/ { file = folder "/example" ++count ".stet"; next }
  /^```text$/ { file = folder "/example" count ".expected"; next }
  /^```$/ { file = "" }
  file { print > file }'

cd "$folder"
for program in example*.stet; do
  stet run "$program" > output
  diff "${program%.stet}.expected" output
done
