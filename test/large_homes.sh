#!/bin/sh
# Gives a home to every node of a million edges, in an optimized build. No edge may move, and the
# partitions have to keep the rules, with just the masters that the README counts.
set -eu

. test/lib/large.sh

# It takes a few seconds. The limit is only there to catch a stall.
run_large large_homes 120
expect_readme_phrases
