#!/bin/sh
# Runs each command that README.md shows after a $, and checks that it prints what's shown.
set -eu

project=$(dirname "$0")/..
sed -n '/^```console$/,/^```$/p' "$project/README.md" | grep -v '^```' > shown

# This stands for README.md's setup, with the program that has already been built, $PROGRAM.
ln -s "$PROGRAM" tileword
cp -R "$project/example" club
cd club

sed -n 's/^\$ //p' ../shown | while read -r command; do
  printf '$ %s\n' "$command"
  sh -c "$command" 2>&1 || echo "(exit code $?)"
done | diff ../shown -
