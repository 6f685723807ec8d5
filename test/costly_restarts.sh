#!/bin/sh
# Times an optimized build, since a development build scans rows about 30 times as slowly.
set -e
stet build timed/costly_restarts.stet -o tmp/costly_restarts
tmp/costly_restarts
