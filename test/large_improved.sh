#!/bin/sh
# Improves large partitions in an optimized build. They have to keep the rules, and end with just
# the mirrors that the README's table gives.
set -eu

. test/lib/large.sh

# It takes about half a minute. The limit is only there to catch a stall.
run_large large_improved 300
expect_readme_table Graph
