#!/bin/sh
# Runs each of README.md's programs in a new project, set up as README.md says. It has to print what
# the comments beside its Console.print calls show.
set -eu
package=$PWD
work=$(mktemp -d)
trap 'rm -rf "$work"' EXIT

cd "$work"
awk '/^```/ { file = "" } file { print > file } /^```stet$/ { file = "example" ++n ".txt" }' \
  "$package/README.md"
stet new sorter tool empty
cd sorter
stet add "$package" local/crossover

for example in ../example*.txt; do
  cp "$example" src/main.stet
  sed -n 's|.*Console\.print.*  // ||p' "$example" > ../expected
  stet run > ../printed
  diff ../expected ../printed
done
