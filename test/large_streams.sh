#!/bin/sh
# Runs streams of a million edges or more through an optimized build. They have to keep the rules,
# and make just the mirrors that the README's table gives.
set -eu

work=$(mktemp -d)
trap 'rm -rf "$work"' EXIT

stet build bench/large.stet -o "$work/large"

# It takes about five seconds. The limit is only there to catch time that isn't linear.
timeout 180 "$work/large" >"$work/measured"

sed -n '/^| Stream /,/^$/p' README.md | sed '1,2d; /^$/d' | diff - "$work/measured"
