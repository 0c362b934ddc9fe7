// Checks improved partitions against the rules, using only what a caller can see.
import edgeshard { Moves, Partition, Place }
import random
import ./helpers/drawn { Few, Name, as_edges }
import ./helpers/graphs { edges_by_shard, no_lead, sharded, sharded_to_fit }
import ./helpers/streams
import ./masters { check_masters }
import ./rules { check_partition }

// Improves a partition of a stream, checks every rule, and returns the result.
pub fn checked_improvement(
  graph: Partition<Int>,
  stream: [(Int, Int)],
  homes: [(Int, Int)] = [],
) -> Partition<Int> {
  (better, moves) = graph.improve()
  expect better.mirror_count() < graph.mirror_count()
    or (better == graph and moves.moved_count == 0)
  expect graph.improve() == (better, moves)

  loads = graph.shards.map(shard => shard.edges.size).sorted()
  expect better.shards.all(shard => shard.edges.size >= loads[0])
  check_partition(better, loads[loads.size - 1], checked_deal(edges_by_shard(graph), moves))
  check_masters(better, stream, homes)
  check_no_swap_helps(moves)
  expect moves.carry(edges_by_shard(graph)) == edges_by_shard(better)
  better
}

// Sends each edge in turn to the end of the shard that the record names, which has to be just the
// place that it names.
fn checked_deal(before: [List<(Int, Int)>], moves: Moves) -> List<List<(Int, Int)>> {
  var after = List.filled(before.size, List<(Int, Int)>())
  var moved_count = 0
  expect moves.new_places.map(row => row.size) == before.map(row => row.size)
  for shard, edges in before {
    for position, edge in edges {
      to = moves.new_places[shard][position]
      expect to.position == after[to.shard].size
      expect moves.old_places[to.shard][to.position] == Place { shard: u32(shard), position }
      after[to.shard].push(edge)
      if to.shard != shard { moved_count += 1 }
    }
  }

  expect moves.moved_count == moved_count
  after
}

fn check_no_swap_helps(moves: Moves) {
  for a, from_a in moves.new_places {
    for b, from_b in moves.new_places[..a] {
      expect from_a.count(to => to.shard == b) + from_b.count(to => to.shard == a)
        <= from_a.count(to => to.shard == a) + from_b.count(to => to.shard == b)
    }
  }
}

test "small graphs keep the rules, twice over" (
  count: Few,
  spare: Name,
  edges: List<(Name, Name)>,
) {
  stream = as_edges(edges)
  capacity = stream.size.ceil_div(count) + each(0, spare)
  graph = sharded(count, capacity, stream, max_lead: each(1, no_lead))
  _ = checked_improvement(checked_improvement(graph, stream), stream)
}

test "a graph with hubs improves when it fills every shard" {
  var rng = random.new(7)
  stream = List.filled_by(1400, _ => (rng.below(1 + rng.below(20)), rng.below(400)))
  count = each(2, 7, 70)
  graph = sharded(count, 1400 / count, stream)

  better = checked_improvement(graph, stream)
  expect better.mirror_count() < graph.mirror_count()
  _ = checked_improvement(better, stream)
}

test "a shuffled grid loses most of its mirrors, whatever the slack" {
  var rng = random.new(3)
  var stream = streams.grid(20, 20)
  rng.shuffle(edit stream)
  graph = sharded_to_fit(4, stream, slack_percent: each(0, 5, 400))
  expect graph.mirror_count() > 200
  expect checked_improvement(graph, stream).mirror_count() <= 60
}

test "separate rings that fit the shards exactly need no mirrors" {
  var rng = random.new(each(0..3))
  var stream = List<(Int, Int)>()
  for ring, size in [3, 17, 12, 8, 20, 9, 11] {
    for at in 0..size { stream.push((100 * ring + at, 100 * ring + (at + 1) % size)) }
  }

  rng.shuffle(edit stream)
  expect checked_improvement(sharded(4, 20, stream), stream).mirror_count() == 0
}

test "the repeats of an edge share a shard, so a shard needs few nodes" {
  var rng = random.new(5)
  stream = List.filled_by(20_000, _ => (rng.below(10), rng.below(10)))
  (better, _) = sharded(500, 40, stream).improve()
  expect better.mirror_count() < 1100
}
