#!/bin/sh
# Callers copy the README's way of choosing a `max_lead`, so this tries it in a project of theirs.
set -eu

. test/lib/release.sh

recipe=$(grep -o 'Sharder<Int>\.new([^`]*max_lead:[^`]*' README.md)

enter_new_project <<EOF
import graphs/edgeshard { Sharder }

fn start(edge_count: Size) -> Sharder<Int> {
  claim never panics

  capacity = edgeshard.capacity_for(edge_count, 8, slack_percent: 5)
  $recipe
}

fn main() { Console.print("{start(Env.args().size).finish().shards.size} shards") }
EOF

# It has to work for a graph of any size.
stet prove

# With no arguments, the graph is empty.
stet build -o "$work/example"
test "$("$work/example")" = "8 shards"
