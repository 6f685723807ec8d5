#!/bin/sh
# Times an optimized build, since a development build scans rows about 30 times as slowly.
set -e
stet build timed/crowded_restarts.stet -o tmp/crowded_restarts
tmp/crowded_restarts
