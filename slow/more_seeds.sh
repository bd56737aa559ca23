#!/bin/sh
# Cuts out and races more seeds than the gate has time for, which takes about ten minutes. Set PROGRAM
# to the built program's full path.
set -eu

scripts=$(cd "$(dirname "$0")/../test" && pwd)
folder=$(mktemp -d)
trap 'rm -r "$folder"' EXIT
cd "$folder"
for script in cut_out_and_race.py push_the_losers.py; do
  "$scripts/$script" 0 1 2 5 6 7 8 10 11 12 20 39 2027 9223372036854775807
done
