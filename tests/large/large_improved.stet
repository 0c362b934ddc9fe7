// Improves large partitions, checks the results against the rules, and prints their mirrors.
import edgeshard { ShardCount }
import ./linear_checks { check, checked_improvement }
import ../helpers/graphs { sharded_to_fit }
import ../helpers/streams { shuffled }

// Prints a row of the README's table.
fn report(stream: Str, shard_count: ShardCount, most_mirrors: Int, edges: [(Int, Int)]) {
  graph = sharded_to_fit(shard_count, edges, slack_percent: 5)
  (better, moves) = checked_improvement(graph)
  check(better.mirror_count() <= most_mirrors, "worth the wait")

  (without_slack, _) = checked_improvement(sharded_to_fit(shard_count, edges))
  check(without_slack.mirror_count() <= most_mirrors, "worth the wait on full shards")

  renamed = edges.map(((source, target)) => (other_name(source), other_name(target)))
  check(sharded_to_fit(shard_count, renamed, slack_percent: 5).improve().1 == moves, "any names")

  before = graph.mirror_count().with_commas()
  Console.print("| {stream} | {shard_count} | {before} | {better.mirror_count().with_commas()} |")
}

// Multiplying by an odd number scrambles the order of the names, and keeps them distinct.
fn other_name(node: Int) -> Text { "n{u32(node) *% 2_654_435_761}" }

// The README gives this tree as a graph where improving misses a large gain.
fn check_missed_gain(tree: [(Int, Int)]) {
  (better, _) = sharded_to_fit(16, tree, slack_percent: 5).improve()
  check(better.improve().1.moved_count == 0, "improving again moves nothing")

  // The edge to a node is at the position before its number, and the root has none.
  var copies = Set<(Int, Int)>(), pending: List<Int> = [2, 1], taken = 0
  while pending.pop() is some(child) {
    (parent, _) = tree.get(child - 1) else continue
    shard = taken / (tree.size / 16)
    copies.extend([(parent, shard), (child, shard)])
    taken += 1
    pending.extend([2 * child + 2, 2 * child + 1])
  }

  check(copies.size - better.node_count() == 129, "the mirrors of depth-first runs")
}

fn main() {
  report("A grid of 500 by 500, shuffled", 16, 10_000, shuffled(streams.grid(500, 500), 1))
  report("50,000 members in groups of 100, and 50 hubs", 16, 20_000, streams.groups(1))
  report("250,000 followers of 4 hubs, shuffled", 8, 1000, streams.followers(250_000, 1))
  report("Power law, in random order", 32, 140_000, streams.power_law(1_000_000, 1))

  tree = streams.tree(1_000_000, 2)
  report("A binary tree of a million edges, level by level", 16, 20_000, tree)
  check_missed_gain(tree)

  // These would run out of time if the work grew with the square of the shards, or if each shard
  // searched all of its hubs' edges.
  path = shuffled(List.filled_by(2_000_000, step => (step, step + 1)), 1)
  (runs, _) = checked_improvement(sharded_to_fit(400_000, path))
  check(runs.mirror_count() == 399_999, "a path is only cut where a shard fills")

  hubs = sharded_to_fit(50_000, streams.followers(500_000, 1))
  check(checked_improvement(hubs).0.mirror_count() <= 4 * 50_000, "only hubs are copied")
}
