#!/bin/sh
# Gives a home to every node of a million edges, in an optimized build. No edge may move, and the
# partitions have to keep the rules, with just the masters that the README counts.
set -eu

work=$(mktemp -d)
trap 'rm -rf "$work"' EXIT

stet build bench/large_homes.stet -o "$work/large"

# It takes about two seconds. The limit is only there to catch a stall.
timeout 120 "$work/large" >"$work/measured"

grep -oF -f "$work/measured" README.md | diff - "$work/measured"
