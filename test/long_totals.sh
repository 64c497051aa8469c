#!/bin/sh
# Fails if a call on a long total is slow or wrong, in an optimized build.
# It runs in the package's folder.
set -eu

stet build checks/long_totals.stet -o tmp/long_totals
tmp/long_totals "${1:-10000}"
