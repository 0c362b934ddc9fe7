// The rules would hold for a poor partition too, so these bound what a power-law graph costs. The
// bounds are a few points above what was measured.
import edgeshard { Lead }
import ./helpers/graphs { no_lead, sharded_to_fit }
import ./helpers/streams { mirrors_at_random, power_law }

const edge_count = 20_000

fn percent_of_random(edges: [(Int, Int)], shard_count: Int, max_lead: Lead) -> Int {
  graph = sharded_to_fit(shard_count, edges, slack_percent: 5, max_lead: max_lead)
  100 * graph.mirror_count() / mirrors_at_random(edges, shard_count)
}

test "a power law needs less than a third of the mirrors that random placement does" {
  expect percent_of_random(power_law(edge_count, each(1, 2, 3)), each(8, 32), no_lead) < 32
}

test "a power law that's sorted by source needs more, unless there's a max_lead" {
  edges = power_law(edge_count, each(1, 2, 3)).sorted_by(edge => edge.0)
  shard_count = each(8, 32)
  expect percent_of_random(edges, shard_count, no_lead) < 67
  expect percent_of_random(edges, shard_count, edge_count / shard_count / 20) < 37
}

test "a power law's hub is on every shard, and its quiet nodes are seldom copied" {
  edges = power_law(edge_count, each(1, 2, 3))
  graph = sharded_to_fit(32, edges, slack_percent: 5)
  expect graph.replicas_of(0).size == 32

  var degrees = Map<Int, Int>()
  for (source, target) in edges {
    degrees.increment(source)
    degrees.increment(target)
  }

  quiet = degrees.keys().filter(node => degrees[node] <= 4)
  expect quiet.size > 400
  expect 10 * quiet.count(node => graph.replicas_of(node).size > 1) < quiet.size
}

test "a power law's masters are within 5% of an equal share on every shard" {
  shard_count = each(8, 32)
  graph = sharded_to_fit(shard_count, power_law(edge_count, each(1, 2, 3)), slack_percent: 5)
  for shard in graph.shards {
    masters = shard.masters.count(master => master.shard == shard.index)
    expect 95 * graph.node_count() <= 100 * masters * shard_count <= 105 * graph.node_count()
  }
}
