// Shards large streams, checks the results against the rules, and prints their mirrors.
import edgeshard { ShardCount, capacity_for }
import ./linear_checks { check, check_partition }
import ../helpers/graphs { edges_as_placed, no_lead, streamed }
import ../helpers/streams

fn checked_mirror_count(edges: [(Int, Int)], shard_count: ShardCount, has_lead: Bool) -> Int {
  capacity = capacity_for(edges.size, shard_count, slack_percent: 5)
  lead = if has_lead { capacity / 20 + 1 } else { no_lead }
  (graph, placements) = streamed(shard_count, capacity, edges, max_lead: lead)

  loads = graph.shards.map(shard => shard.edges.size).sorted()
  check(loads.size == shard_count and loads[shard_count - 1] <= capacity, "capacity")
  check(loads[shard_count - 1] - loads[0] <= lead, "lead")
  check_partition(graph, edges_as_placed(shard_count, edges, placements))
  graph.mirror_count()
}

// Prints a row of the README's table.
fn report(stream: Str, shard_count: ShardCount, edges: [(Int, Int)]) {
  without_lead = checked_mirror_count(edges, shard_count, has_lead: false).with_commas()
  with_lead = checked_mirror_count(edges, shard_count, has_lead: true).with_commas()
  Console.print("| {stream} | {shard_count} | {without_lead} | {with_lead} |")
}

fn main() {
  power_law = streams.power_law(1_000_000, 1)
  report("250,000 followers of 4 hubs, shuffled", 8, streams.followers(250_000, 1))
  report("The same, one follower after another", 8, streams.followers_in_order(250_000))
  report("Power law, in random order", 32, power_law)
  report("Power law, sorted by source", 32, power_law.sorted_by(edge => edge.0))
  report("A grid 1,000 wide, row by row", 32, streams.grid(1000, 500))

  // Each shard takes a run of 6 edges. If an edge's cost grew with the number of shards, and not
  // just with its endpoints' copies, this would run out of time.
  path = List.filled_by(2_000_000, step => (step, step + 1))
  mirror_count = checked_mirror_count(path, 400_000, has_lead: false)
  check(mirror_count == path.size.ceil_div(6) - 1, "a path is only cut where a shard fills")
}
