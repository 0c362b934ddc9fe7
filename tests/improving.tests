// Checks improved partitions against the rules, and bounds the mirrors that some graphs keep.
import random
import ./helpers/checks { checked_improvement }
import ./helpers/drawn { Few, Name, as_edges }
import ./helpers/graphs { no_lead, sharded, sharded_to_fit }
import ./helpers/streams

test "small graphs keep the rules, twice over" (
  count: Few,
  spare: Name,
  edges: List<(Name, Name)>,
) {
  stream = as_edges(edges)
  capacity = stream.size.ceil_div(count) + each(0, spare)
  graph = sharded(count, capacity, stream, max_lead: each(1, no_lead))
  _ = checked_improvement(checked_improvement(graph, stream), stream)
}

test "a graph with hubs improves when it fills every shard" {
  var rng = random.new(7)
  stream = List.filled_by(1400, _ => (rng.below(1 + rng.below(20)), rng.below(400)))
  count = each(2, 7, 70)
  graph = sharded(count, 1400 / count, stream)

  better = checked_improvement(graph, stream)
  expect better.mirror_count() < graph.mirror_count()
  _ = checked_improvement(better, stream)
}

test "a shuffled grid loses most of its mirrors, whatever the slack" {
  var rng = random.new(3)
  var stream = streams.grid(20, 20)
  rng.shuffle(edit stream)
  graph = sharded_to_fit(4, stream, slack_percent: each(0, 5, 400))
  expect graph.mirror_count() > 200
  expect checked_improvement(graph, stream).mirror_count() <= 60
}

test "separate rings that fit the shards exactly need no mirrors" {
  var rng = random.new(each(0..3))
  var stream = List<(Int, Int)>()
  for ring, size in [3, 17, 12, 8, 20, 9, 11] {
    for at in 0..size { stream.push((100 * ring + at, 100 * ring + (at + 1) % size)) }
  }

  rng.shuffle(edit stream)
  expect checked_improvement(sharded(4, 20, stream), stream).mirror_count() == 0
}

test "the repeats of an edge share a shard, so a shard needs few nodes" {
  var rng = random.new(5)
  stream = List.filled_by(20_000, _ => (rng.below(10), rng.below(10)))
  (better, _) = sharded(500, 40, stream).improve()
  expect better.mirror_count() < 1100
}
