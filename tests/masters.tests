// Compares the choice of each master with a slow model, with and without homes, and checks that
// shards with the same nodes share the masters evenly.
import random
import ./helpers/checks { check_choice_of_masters }
import ./helpers/drawn { Name, as_edges, as_homes }
import ./helpers/graphs { sharded_to_fit }

type UpToSeven = Int where 1 <= it <= 7

// `homes` has each node that's given a home, and the shard, in the order that they're named.
fn check_against_model(shard_count: Int, edges: [(Int, Int)], homes: [(Int, Int)]) {
  check_choice_of_masters(sharded_to_fit(shard_count, edges, homes: homes), edges, homes)
}

test "the masters of small graphs match the model" (count: UpToSeven, edges: List<(Name, Name)>) {
  check_against_model(count, as_edges(edges), [])
}

test "the masters of small graphs with homes match the model" (
  count: UpToSeven,
  edges: List<(Name, Name)>,
  homes: List<(Name, Name)>,
) {
  check_against_model(count, as_edges(edges), as_homes(homes, count))
}

test "the masters of a graph with hubs match the model" {
  var rng = random.new(each(0..3))
  edges = List.filled_by(1500, _ => (rng.below(1 + rng.below(20)), rng.below(300)))
  count = each(3, 17, 300)
  homes = List.filled_by(each(0, 200), _ => (rng.below(1 + rng.below(320)), rng.below(count)))
  check_against_model(count, edges, homes)
}

test "shards that have the same nodes get equal shares of the masters" {
  // Each lap of the ring fills one shard.
  shard_count = each(2, 5, 70)
  ring_size = 3 * shard_count
  laps = List.filled_by(shard_count * ring_size, at => (at % ring_size, (at + 1) % ring_size))

  for shard in sharded_to_fit(shard_count, laps).shards {
    expect shard.nodes.size == ring_size
    expect shard.masters.count(master => master.shard == shard.index) == 3
  }
}
