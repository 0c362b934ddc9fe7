// Checks finished partitions against the rules, using only what a caller can see.
import edgeshard { Partition, Replica, Sharder }
import random

type Name = Int where 0 <= it < 12
type Few = Int where 1 <= it <= 5

fn check_rules(shard_count: Int, capacity: Int, edges: [(Int, Int)]) {
  var sharder = Sharder<Int>.new(shard_count, capacity)
  var placed = List.filled(shard_count, List<(Int, Int)>())
  for (source, target) in edges {
    placed[sharder.add(source, target).shard].push((source, target))
  }

  graph = sharder.finish()
  expect graph.shards.size == shard_count
  for index, shard in graph.shards {
    expect shard.index == index and shard.edges.size <= capacity
    expect shard.edges.map(edge => (shard.nodes[edge.source], shard.nodes[edge.target]))
      == placed[index]
    expect shard.nodes.sorted() == endpoints(placed[index])
  }

  expect graph.node_count() == endpoints(edges).size
  for node in endpoints(edges) { check_master(graph, node) }
}

// Returns the nodes of some edges, once each and in order.
fn endpoints(edges: [(Int, Int)]) -> List<Int> {
  Set.of(edges.map(edge => edge.0) + edges.map(edge => edge.1)).keys().sorted()
}

fn check_master(graph: Partition<Int>, node: Int) {
  replicas = graph.shards.filter_map(shard => {
    Replica { shard: shard.index, local: u32(try shard.nodes.find(node)) }
  })

  masters = replicas.filter(replica => graph.shards[replica.shard].is_master(replica.local))
  expect graph.replicas_of(node) == replicas
  expect masters.size == 1 and graph.master_of(node) == masters[0]
  expect replicas.all(replica => graph.shards[replica.shard].masters[replica.local] == masters[0])
}

test "small graphs keep the rules" (count: Few, spare: Name, edges: List<(Name, Name)>) {
  pairs = edges.map(((source, target)) => (Int(source), Int(target)))
  check_rules(count, edges.size.ceil_div(count) + spare, pairs)
}

test "a graph with hubs keeps the rules when it fills every shard" {
  var rng = random.new(7)
  edges = List.filled_by(1400, _ => (rng.below(1 + rng.below(20)), rng.below(400)))
  count = each(1, 7, 70, 1400)
  check_rules(count, 1400 / count, edges)
}
