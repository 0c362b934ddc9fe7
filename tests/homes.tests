// Checks that homes change nothing but the masters, in the stream and in improving.
import edgeshard { Partition, Sharder, capacity_for }
import random
import ./helpers/checks { check_choice_of_masters, check_partition, checked_improvement }
import ./helpers/drawn { Few, Name, as_edges, as_homes }

// Shards a stream with these homes and with none, and improves both twice. One home is named before
// each edge, and any that are left after the last.
fn check_homes_move_no_edge(shard_count: Int, stream: [(Int, Int)], homes: [(Int, Int)]) {
  capacity = capacity_for(stream.size, shard_count)
  var with_homes = Sharder<Int>.new(shard_count, capacity)
  var without = Sharder<Int>.new(shard_count, capacity)
  var placed = List.filled(shard_count, List<(Int, Int)>())
  for at in 0..max(stream.size, homes.size) {
    if homes.get(at) is some((node, shard)) { with_homes.set_home(node, shard) }
    if stream.get(at) is some((source, target)) {
      placement = with_homes.add(source, target)
      expect placement == without.add(source, target)
      placed[placement.shard].push((source, target))
    }
  }

  var graph = with_homes.finish(), plain = without.finish()
  check_partition(graph, capacity, placed)
  check_choice_of_masters(graph, stream, homes)
  check_same_edges(graph, plain)
  for _ in 0..2 {
    (better, moves) = plain.improve()
    expect graph.improve().1 == moves
    graph = checked_improvement(graph, stream, homes)
    plain = better
    check_same_edges(graph, plain)
  }
}

fn check_same_edges(graph: Partition<Int>, plain: Partition<Int>) {
  expect graph.shards.map(shard => (shard.nodes, shard.edges))
    == plain.shards.map(shard => (shard.nodes, shard.edges))
}

test "homes move no edge of a small graph" (
  count: Few,
  edges: List<(Name, Name)>,
  homes: List<(Name, Name)>,
) {
  check_homes_move_no_edge(count, as_edges(edges), as_homes(homes, count))
}

test "homes move no edge of a graph with hubs" {
  var rng = random.new(each(0..2))
  count = each(2, 7, 30)
  stream = List.filled_by(600, _ => (rng.below(1 + rng.below(20)), rng.below(150)))
  check_homes_move_no_edge(
    count,
    stream,
    List.filled_by(200, _ => (rng.below(160), rng.below(count))),
  )
}
