#!/bin/sh
# Releases a user's program that improves a partition, with a few types of node.
# slow/release_nodes.sh has many more.
set -eu

. test/lib/release.sh

release_with_nodes Int 1 2
release_with_nodes Id 1 2 'type Id = Int where 0 <= it <= 999_999'
release_with_nodes Vertex ':user(1)' ':page("a")' 'type Vertex = user(u64) | page(Text)'
