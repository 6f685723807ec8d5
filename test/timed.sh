#!/bin/sh
# Runs the program in timed/ that it's given, or else all of them, one on each core. Each is built
# optimized, since a development build scans rows about 30 times as slowly.
set -e
if [ $# -eq 0 ]; then
  ls timed/*.stet | xargs -n 1 -P "$(nproc)" sh "$0"
else
  program=tmp/$(basename "$1" .stet)
  stet build "$1" -o "$program"
  "$program" || { echo "$1 failed"; exit 1; }
fi
