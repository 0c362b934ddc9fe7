#!/bin/sh
# Improves streams with late edges on many shards, in an optimized build. The program limits the
# time of each.
set -eu

. test/lib/large.sh

run_large large_late 0
