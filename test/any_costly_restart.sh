#!/bin/sh
# Times an optimized build, since a development build scans rows about 30 times as slowly.
set -e
stet build timed/any_costly_restart.stet -o tmp/any_costly_restart
tmp/any_costly_restart
