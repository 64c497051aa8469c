#!/bin/sh
# Times the calls on long totals, in an optimized build. It runs in the package's folder.
set -eu

stet build bench/long_totals.stet -o tmp/long_totals
tmp/long_totals "${1:-10000}"
