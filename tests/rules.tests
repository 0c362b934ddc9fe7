// Checks finished partitions against the rules, using only what a caller can see.
import edgeshard { Partition, Phase, Replica }
import random
import ./helpers/drawn { Few, Name, as_edges }
import ./helpers/graphs { edges_as_placed, named_edges, sharded, streamed }

fn check_rules<Node: Key + Copy + Owned>(shard_count: Int, capacity: Int, edges: [(Node, Node)]) {
  (graph, placements) = streamed<Node>(shard_count, capacity, edges)
  check_partition(graph, capacity, edges_as_placed<Node>(shard_count, edges, placements))
}

// `placed` has the edges that each shard should have, in order.
pub fn check_partition<Node: Key + Copy + Owned>(
  graph: Partition<Node>,
  capacity: Int,
  placed: [List<(Node, Node)>],
) {
  edges = placed.flat_map(row => row)
  expect graph.shards.size == placed.size
  for index, shard in graph.shards {
    expect shard.index == index and shard.edges.size <= capacity
    expect named_edges(shard) == placed[index]
    expect shard.nodes == endpoints(placed[index])
  }

  expect graph.node_count() == endpoints(edges).size
  for node in endpoints(edges) { check_master(graph, node) }
  for phase in Phase.all { check_lists_match(graph, phase) }
  check_degrees(graph, edges)
}

// Returns the nodes of some edges, once each, in the order that they first appear.
fn endpoints<Node: Key + Copy + Owned>(edges: [(Node, Node)]) -> List<Node> {
  var nodes = List<Node>()
  for (source, target) in edges {
    _ = nodes.push_unique(source)
    _ = nodes.push_unique(target)
  }

  nodes
}

fn check_master<Node: Key + Copy + Owned>(graph: Partition<Node>, node: Node) {
  replicas = graph.shards.filter_map(shard => {
    Replica { shard: shard.index, local: u32(try shard.nodes.find(node)) }
  })

  masters = replicas.filter(replica => graph.shards[replica.shard].is_master(replica.local))
  expect graph.replicas_of(node) == replicas
  expect masters.size == 1 and graph.master_of(node) == masters[0]
  expect replicas.all(replica => graph.shards[replica.shard].masters[replica.local] == masters[0])
}

fn check_lists_match<Node: Key + Copy + Owned>(graph: Partition<Node>, phase: Phase) {
  var sent = Map<(u32, u32), List<Node>>(), received = Map<(u32, u32), List<Node>>()
  for shard in graph.shards {
    for peer, locals in shard.sends(phase) {
      expect peer != shard.index and not locals.is_empty()
      sent[(shard.index, peer)] = locals.map(local => shard.nodes[local])
    }

    for peer, locals in shard.receives(phase) {
      received[(peer, shard.index)] = locals.map(local => shard.nodes[local])
    }
  }

  expect sent == received
  expect sent.values().sum(nodes => nodes.size) == graph.mirror_count()
}

// Counts degrees shard by shard. A value that was lost or gathered twice would give a wrong total.
fn check_degrees<Node: Key + Copy + Owned>(graph: Partition<Node>, edges: [(Node, Node)]) {
  var degrees = graph.shards.map(shard => List.filled(shard.nodes.size, 0))
  for shard in graph.shards {
    for edge in shard.edges {
      degrees[shard.index][edge.source] += 1
      degrees[shard.index][edge.target] += 1
    }
  }

  exchange(graph, :gather, edit degrees, (own, received) => own + received)
  exchange(graph, :spread, edit degrees, (_, received) => received)
  for shard in graph.shards {
    expect degrees[shard.index] == shard.nodes.map(node => {
      edges.count(edge => edge.0 == node) + edges.count(edge => edge.1 == node)
    })
  }
}

fn exchange<Node: Key + Copy + Owned>(
  graph: Partition<Node>,
  phase: Phase,
  edit values: [List<Int>],
  merge: fn(Int, Int) -> Int,
) {
  for shard in graph.shards {
    for peer, locals in shard.sends(phase) {
      message = locals.map(local => values[shard.index][local])
      for at, local in graph.shards[peer].receives(phase)[shard.index] {
        values[peer][local] = merge(values[peer][local], message[at])
      }
    }
  }
}

test "small graphs keep the rules" (count: Few, spare: Name, edges: List<(Name, Name)>) {
  check_rules(count, edges.size.ceil_div(count) + spare, as_edges(edges))
}

test "a graph with hubs keeps the rules when it fills every shard" {
  var rng = random.new(7)
  edges = List.filled_by(1400, _ => (rng.below(1 + rng.below(20)), rng.below(400)))
  count = each(1, 7, 70, 1400)
  check_rules(count, 1400 / count, edges)
}

// Renames a small graph's nodes to these, which have to be distinct. The rules have to hold, and
// nothing but the names may differ from the same graph with numbers for nodes.
fn check_names<Node: Key + Copy + Owned>(names: [Node], picks: [(Name, Name)]) {
  numbered = picks.map(((source, target)) => (source % names.size, target % names.size))
  named = numbered.map(((source, target)) => (names[source], names[target]))
  capacity = picks.size.ceil_div(3)
  check_rules<Node>(3, capacity, named)

  graph = sharded<Node>(3, capacity, named)
  for index, plain in sharded<Int>(3, capacity, numbered).shards {
    shard = graph.shards[index]
    expect shard.nodes == plain.nodes.map(number => names[number])
    expect shard.edges == plain.edges and shard.masters == plain.masters
  }

  (better, moves) = graph.improve()
  (better_numbered, numbered_moves) = sharded<Int>(3, capacity, numbered).improve()
  expect moves == numbered_moves
  for index, plain in better_numbered.shards {
    expect better.shards[index].nodes == plain.nodes.map(number => names[number])
    expect better.shards[index].masters == plain.masters
  }

  for number, name in names {
    is_used = numbered.any(edge => edge.0 == number or edge.1 == number)
    expect (graph.master_of(name) is not none) == is_used
    expect graph.replicas_of(name).is_empty() == not is_used
  }
}

data Account { bank: Text, number: Int }
type Vertex = root | user(Int) | group(Int) | page(Text)

test "a node can be a tuple, a record or a variant" (picks: List<(Name, Name)>) {
  check_names<(Int, Int)>([(0, 0), (0, 1), (1, 0), (-1, 0)], picks)
  check_names<Vertex>([:root, :user(0), :group(0), :user(1), :page("")], picks)
  check_names<Account>(
    [
      Account { bank: "", number: 0 },
      Account { bank: "a", number: 0 },
      Account { bank: "a", number: 1 },
    ],
    picks,
  )
}

test "a node can be a list, an array or a shared value" (picks: List<(Name, Name)>) {
  check_names<List<u8>>([[], [0], [0, 0], [255]], picks)
  check_names<[u8; 2]>([[0, 0], [0, 1], [1, 0]], picks)
  check_names<Frozen<Text>>([Frozen.of(""), Frozen.of("a"), Frozen.of("b")], picks)
}

test "a node can be any integer, text or other simple value" (picks: List<(Name, Name)>) {
  check_names<Int>([Int.min_value(), -1, 0, 1 << 32, Int.max_value()], picks)
  check_names<u8>([0, 1, 255], picks)
  check_names<Text>(["", "a", "A", "a ", "é", "long ".repeat(20)], picks)
  check_names<Char>(['a', 'é', '中'], picks)
  check_names<Bool>([false, true], picks)
}

test "a node that's none isn't taken for a missing one" (picks: List<(Name, Name)>) {
  check_names<Int?>([none, 0, 1], picks)
}
