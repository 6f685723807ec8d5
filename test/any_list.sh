#!/bin/sh
# Times an optimized build, since a development build scans rows about 30 times as slowly.
set -e
stet build timed/any_list.stet -o tmp/any_list
tmp/any_list
