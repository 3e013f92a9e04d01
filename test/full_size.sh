#!/bin/sh
# Only an optimized build uses the real vector instructions, so check one for each vector width.
set -e
mkdir -p tmp

stet build checks/full_size.stet -o tmp/full_size
tmp/full_size

stet build checks/full_size.stet --no-avx512 -o tmp/full_size-narrow
tmp/full_size-narrow
