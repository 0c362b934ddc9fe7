// Checks small partitions against the rules, in the plainest way, using only what a caller can see.
import edgeshard { Moves, Partition, Phase, Place, Replica }
import ./graphs { edges_by_shard, named_edges }

// `placed` has the edges that each shard should have, in order.
pub fn check_partition<Node: Key + Copy + Owned>(
  graph: Partition<Node>,
  capacity: Int,
  placed: [List<(Node, Node)>],
) {
  edges = placed.flat_map(row => row)
  expect graph.shards.size == placed.size
  for index, shard in graph.shards {
    expect shard.index == index and shard.edges.size <= capacity
    expect named_edges(shard) == placed[index]
    expect shard.nodes == endpoints(placed[index])
  }

  expect graph.node_count() == endpoints(edges).size
  for node in endpoints(edges) { check_one_master(graph, node) }
  for phase in Phase.all { check_lists_match(graph, phase) }
  check_degrees(graph, edges)
}

// Returns the nodes of some edges, once each, in the order that they first appear.
pub fn endpoints<Node: Key + Copy + Owned>(edges: [(Node, Node)]) -> List<Node> {
  var nodes = List<Node>()
  for (source, target) in edges {
    _ = nodes.push_unique(source)
    _ = nodes.push_unique(target)
  }

  nodes
}

fn check_one_master<Node: Key + Copy + Owned>(graph: Partition<Node>, node: Node) {
  replicas = graph.shards.filter_map(shard => {
    Replica { shard: shard.index, local: u32(try shard.nodes.find(node)) }
  })

  masters = replicas.filter(replica => graph.shards[replica.shard].is_master(replica.local))
  expect graph.replicas_of(node) == replicas
  expect masters.size == 1 and graph.master_of(node) == masters[0]
  expect replicas.all(replica => graph.shards[replica.shard].masters[replica.local] == masters[0])
}

fn check_lists_match<Node: Key + Copy + Owned>(graph: Partition<Node>, phase: Phase) {
  var sent = Map<(u32, u32), List<Node>>(), received = Map<(u32, u32), List<Node>>()
  for shard in graph.shards {
    for peer, locals in shard.sends(phase) {
      expect peer != shard.index and not locals.is_empty()
      sent[(shard.index, peer)] = locals.map(local => shard.nodes[local])
    }

    for peer, locals in shard.receives(phase) {
      received[(peer, shard.index)] = locals.map(local => shard.nodes[local])
    }
  }

  expect sent == received
  expect sent.values().sum(nodes => nodes.size) == graph.mirror_count()
}

// Counts degrees shard by shard. A value that was lost or gathered twice would give a wrong total.
fn check_degrees<Node: Key + Copy + Owned>(graph: Partition<Node>, edges: [(Node, Node)]) {
  var degrees = graph.shards.map(shard => List.filled(shard.nodes.size, 0))
  for shard in graph.shards {
    for edge in shard.edges {
      degrees[shard.index][edge.source] += 1
      degrees[shard.index][edge.target] += 1
    }
  }

  exchange(graph, :gather, edit degrees, (own, received) => own + received)
  exchange(graph, :spread, edit degrees, (_, received) => received)
  for shard in graph.shards {
    expect degrees[shard.index] == shard.nodes.map(node => {
      edges.count(edge => edge.0 == node) + edges.count(edge => edge.1 == node)
    })
  }
}

fn exchange<Node: Key + Copy + Owned>(
  graph: Partition<Node>,
  phase: Phase,
  edit values: [List<Int>],
  merge: fn(Int, Int) -> Int,
) {
  for shard in graph.shards {
    for peer, locals in shard.sends(phase) {
      message = locals.map(local => values[shard.index][local])
      for at, local in graph.shards[peer].receives(phase)[shard.index] {
        values[peer][local] = merge(values[peer][local], message[at])
      }
    }
  }
}

// A slow model of choosing masters. Nodes that have no choice go first, and then the rest in the
// order that they arrived. Each takes the first of its choices that has the fewest masters.
pub fn check_choice_of_masters(graph: Partition<Int>, edges: [(Int, Int)], homes: [(Int, Int)]) {
  var chosen = List<u32>()
  for node in endpoints(edges).sorted_by(node => choices(graph, node, homes).size > 1) {
    emptiest = choices(graph, node, homes)
        .min_by(shard => (chosen.count(other => other == shard), shard))
      else panic("each node is on a shard")
    expect graph.master_of(node)?.shard == emptiest
    chosen.push(emptiest)
  }
}

// Just the node's last home if it has an edge there, and otherwise every shard where it has one.
fn choices(graph: Partition<Int>, node: Int, homes: [(Int, Int)]) -> List<u32> {
  shards = graph.shards.filter(shard => shard.nodes.has(node)).map(shard => shard.index)
  home = homes.last_where(named => named.0 == node) else return shards
  if shards.has(u32(home.1)) { [u32(home.1)] } else { shards }
}

// Improves a partition of a stream, checks every rule, and returns the result.
pub fn checked_improvement(
  graph: Partition<Int>,
  stream: [(Int, Int)],
  homes: [(Int, Int)] = [],
) -> Partition<Int> {
  (better, moves) = graph.improve()
  expect better.mirror_count() < graph.mirror_count()
    or (better == graph and moves.moved_count == 0)
  expect graph.improve() == (better, moves)

  loads = graph.shards.map(shard => shard.edges.size).sorted()
  expect better.shards.all(shard => shard.edges.size >= loads[0])
  check_partition(better, loads[loads.size - 1], checked_deal(edges_by_shard(graph), moves))
  check_choice_of_masters(better, stream, homes)
  check_no_swap_helps(moves)
  expect moves.carry(edges_by_shard(graph)) == edges_by_shard(better)
  better
}

// Sends each edge in turn to the end of the shard that the record names, which has to be just the
// place that it names.
fn checked_deal(before: [List<(Int, Int)>], moves: Moves) -> List<List<(Int, Int)>> {
  var after = List.filled(before.size, List<(Int, Int)>())
  var moved_count = 0
  expect moves.new_places.map(row => row.size) == before.map(row => row.size)
  for shard, edges in before {
    for position, edge in edges {
      to = moves.new_places[shard][position]
      expect to.position == after[to.shard].size
      expect moves.old_places[to.shard][to.position] == Place { shard: u32(shard), position }
      after[to.shard].push(edge)
      if to.shard != shard { moved_count += 1 }
    }
  }

  expect moves.moved_count == moved_count
  after
}

fn check_no_swap_helps(moves: Moves) {
  for a, from_a in moves.new_places {
    for b, from_b in moves.new_places[..a] {
      expect from_a.count(to => to.shard == b) + from_b.count(to => to.shard == a)
        <= from_a.count(to => to.shard == a) + from_b.count(to => to.shard == b)
    }
  }
}
