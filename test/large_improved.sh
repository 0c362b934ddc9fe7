#!/bin/sh
# Improves large partitions in an optimized build. They have to keep the rules, and end with just
# the mirrors that the README's table gives.
set -eu

work=$(mktemp -d)
trap 'rm -rf "$work"' EXIT

stet build bench/large_improved.stet -o "$work/large"

# It takes about half a minute. The limit is only there to catch a stall.
timeout 300 "$work/large" >"$work/measured"

sed -n '/^| Graph /,/^$/p' README.md | sed '1,2d; /^$/d' | diff - "$work/measured"
