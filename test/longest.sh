#!/bin/sh
# Checks the longest curves against the plain version, for each vector width.
set -e
mkdir -p tmp

stet build checks/longest.stet -o tmp/longest
tmp/longest

stet build checks/longest.stet --no-avx512 -o tmp/longest-narrow
tmp/longest-narrow
