#!/bin/sh
# Runs streams of a million edges or more through an optimized build. They have to keep the rules,
# and make just the mirrors that the README's table gives.
set -eu

. test/lib/large.sh

# It takes about five seconds. The limit is only there to catch time that isn't linear.
run_large large_streams 180
expect_readme_table Stream
