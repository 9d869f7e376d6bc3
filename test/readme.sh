#!/bin/sh
# Runs each program in README.md as a new user would, and compares what it prints with the block
# that follows it there.
set -eu

package=$(pwd)
work=$(mktemp -d)
trap 'rm -rf "$work"' EXIT
cd "$work"

awk '
  /^```stet$/ { file = "example" ++count ".stet"; next }
  /^```text$/ { file = "example" count ".txt"; next }
  /^```$/ { file = ""; next }
  file { print > file }
' "$package/README.md"

stet new shop tool empty
cd shop
stet add "$package" local/bandit
for example in ../example*.stet; do
  cp "$example" src/main.stet
  stet run > ../printed.txt
  diff "${example%.stet}.txt" ../printed.txt
done
