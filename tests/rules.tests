// Checks finished partitions against the rules, using only what a caller can see.
import edgeshard { Partition, Phase, Replica, Sharder }
import random

type Name = Int where 0 <= it < 12
type Few = Int where 1 <= it <= 5

fn check_rules(shard_count: Int, capacity: Int, edges: [(Int, Int)]) {
  var sharder = Sharder<Int>.new(shard_count, capacity)
  var placed = List.filled(shard_count, List<(Int, Int)>())
  for (source, target) in edges {
    placed[sharder.add(source, target).shard].push((source, target))
  }

  graph = sharder.finish()
  expect graph.shards.size == shard_count
  for index, shard in graph.shards {
    expect shard.index == index and shard.edges.size <= capacity
    expect shard.edges.map(edge => (shard.nodes[edge.source], shard.nodes[edge.target]))
      == placed[index]
    expect shard.nodes.sorted() == endpoints(placed[index])
  }

  expect graph.node_count() == endpoints(edges).size
  for node in endpoints(edges) { check_master(graph, node) }
  for phase in Phase.all { check_lists_match(graph, phase) }
  check_degrees(graph, edges)
}

// Returns the nodes of some edges, once each and in order.
fn endpoints(edges: [(Int, Int)]) -> List<Int> {
  Set.of(edges.map(edge => edge.0) + edges.map(edge => edge.1)).keys().sorted()
}

fn check_master(graph: Partition<Int>, node: Int) {
  replicas = graph.shards.filter_map(shard => {
    Replica { shard: shard.index, local: u32(try shard.nodes.find(node)) }
  })

  masters = replicas.filter(replica => graph.shards[replica.shard].is_master(replica.local))
  expect graph.replicas_of(node) == replicas
  expect masters.size == 1 and graph.master_of(node) == masters[0]
  expect replicas.all(replica => graph.shards[replica.shard].masters[replica.local] == masters[0])
}

fn check_lists_match(graph: Partition<Int>, phase: Phase) {
  var sent = Map<(u32, u32), List<Int>>(), received = Map<(u32, u32), List<Int>>()
  for shard in graph.shards {
    for peer, locals in shard.sends(phase) {
      expect peer != shard.index and not locals.is_empty()
      sent[(shard.index, peer)] = locals.map(local => shard.nodes[local])
    }

    for peer, locals in shard.receives(phase) {
      received[(peer, shard.index)] = locals.map(local => shard.nodes[local])
    }
  }

  expect sent == received
  expect sent.values().sum(nodes => nodes.size) == graph.mirror_count()
}

// Counts degrees shard by shard. A value that was lost or gathered twice would give a wrong total.
fn check_degrees(graph: Partition<Int>, edges: [(Int, Int)]) {
  var degrees = graph.shards.map(shard => List.filled(shard.nodes.size, 0))
  for shard in graph.shards {
    for edge in shard.edges {
      degrees[shard.index][edge.source] += 1
      degrees[shard.index][edge.target] += 1
    }
  }

  exchange(graph, :gather, edit degrees, (own, received) => own + received)
  exchange(graph, :spread, edit degrees, (_, received) => received)
  for shard in graph.shards {
    expect degrees[shard.index] == shard.nodes.map(node => {
      edges.count(edge => edge.0 == node) + edges.count(edge => edge.1 == node)
    })
  }
}

fn exchange(
  graph: Partition<Int>,
  phase: Phase,
  edit values: [List<Int>],
  merge: fn(Int, Int) -> Int,
) {
  for shard in graph.shards {
    for peer, locals in shard.sends(phase) {
      message = locals.map(local => values[shard.index][local])
      for at, local in graph.shards[peer].receives(phase)[shard.index] {
        values[peer][local] = merge(values[peer][local], message[at])
      }
    }
  }
}

test "small graphs keep the rules" (count: Few, spare: Name, edges: List<(Name, Name)>) {
  pairs = edges.map(((source, target)) => (Int(source), Int(target)))
  check_rules(count, edges.size.ceil_div(count) + spare, pairs)
}

test "a graph with hubs keeps the rules when it fills every shard" {
  var rng = random.new(7)
  edges = List.filled_by(1400, _ => (rng.below(1 + rng.below(20)), rng.below(400)))
  count = each(1, 7, 70, 1400)
  check_rules(count, 1400 / count, edges)
}
