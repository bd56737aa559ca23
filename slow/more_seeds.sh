#!/bin/sh
# Cuts out and races more seeds than the gate has time for, which takes about eight minutes. Set PROGRAM
# to the built program's full path.
set -eu

script=$(cd "$(dirname "$0")/../test" && pwd)/cut_out_and_race.py
folder=$(mktemp -d)
trap 'rm -r "$folder"' EXIT
cd "$folder"
"$script" 0 1 2 5 7 8 9 10 11 12 20 39 2027 9223372036854775807
