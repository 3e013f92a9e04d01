#!/bin/sh
# Only an optimized build uses the real vector instructions, so check one for each vector width.
set -e
mkdir -p tmp

stet build bench/main.stet -o tmp/bench
tmp/bench

stet build bench/main.stet --no-avx512 -o tmp/bench-narrow
tmp/bench-narrow
