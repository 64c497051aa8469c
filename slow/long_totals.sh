#!/bin/sh
# The same check on 30,000 releases, which take minutes to add. Run it in the package's folder.
exec test/long_totals.sh 30000
