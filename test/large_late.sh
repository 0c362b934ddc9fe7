#!/bin/sh
# Improves streams with late edges on many shards, in an optimized build. The program limits the
# time of each.
set -eu

work=$(mktemp -d)
trap 'rm -rf "$work"' EXIT

stet build bench/large_late.stet -o "$work/large"
"$work/large"
