#!/bin/sh
# Each program in README.md builds with no warning in a user's project, and prints the lines that
# follow it there. A program inside this package doesn't get all of a user's warnings.
set -eu

package=$PWD
work=$(mktemp -d)
trap 'rm -rf "$work"' EXIT
cd "$work"

awk '
  /^```stet$/ { count++; part = "program"; next }
  /^```$/ { part = "output"; next }
  part == "program" { print > (count ".stet"); next }
  part == "output" && /^    / { print substr($0, 5) > (count ".expected"); next }
  /./ { part = "" }
' "$package/README.md"

stet new user tool empty
cd user
stet add "$package" local/combos

for program in ../*.stet; do
  cp "$program" src/main.stet
  stet build > ../log 2>&1 || { cat ../log; exit 1; }
  if grep -i warning ../log; then exit 1; fi
  tmp/main | diff "${program%.stet}.expected" -
done
