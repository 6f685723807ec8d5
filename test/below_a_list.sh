#!/bin/sh
# Times an optimized build, since a development build scans rows about 30 times as slowly.
set -e
stet build timed/below_a_list.stet -o tmp/below_a_list
tmp/below_a_list
