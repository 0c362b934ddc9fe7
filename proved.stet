// The proofs that no one function of the package can state: those about several calls, those that
// say when a call doesn't panic, and the calls that choose which types of node are proved. Nothing
// runs this file, and it has no "pub module" line, so the package's users can't import it.
import ./edgeshard { Lead, Partition, Placement, ShardCount, Sharder }
import ./footprint { Footprint }

pub data NamedEdge<Node: Owned> { source: Node, target: Node }

// Follows a whole stream from `new` to `finish`. Returns the shards, and the edges that each was
// reported to have taken.
pub fn shard_stream<Node: Key + Copy + Owned>(
  shard_count: ShardCount,
  capacity: Size,
  max_lead: Lead,
  stream: [NamedEdge<Node>],
) -> (Partition<Node>, List<List<NamedEdge<Node>>>) {
  // Any stream that fits is accepted.
  claim succeeds == (stream.size <= shard_count * capacity)

  // The shards hold each edge as many times as the stream did, and no other edges.
  claim if succeeds {
    every edge: NamedEdge<Node> {
      result.1.sum(edges => edges.count_of(edge)) == stream.count_of(edge)
    }
  }

  claim if succeeds {
    result.0.shards.size == result.1.size and every index, shard in result.0.shards {
      shard.edges.size <= capacity and spells(shard.nodes, shard.edges, result.1[index])
    }
  }

  var sharder = Sharder<Node>.new(shard_count, capacity, max_lead)
  var placed = List.filled(shard_count, List<NamedEdge<Node>>())
  for at, edge in stream {
    invariant sharder.shard_count() == shard_count and sharder.capacity() == capacity
    invariant placed.size == shard_count and placed.sum(edges => edges.size) == at
    invariant every edges in placed { edges.size <= capacity }
    invariant every other: NamedEdge<Node> {
      placed.sum(edges => edges.count_of(other)) == stream[..at].count_of(other)
    }

    invariant every shard, edges in placed {
      spells(sharder.nodes_on(shard), sharder.edges_on(shard), edges)
    }

    placed[sharder.add(edge.source, edge.target).shard].push(edge)
  }

  (sharder.finish(), placed)
}

// Whether a local graph's edges, with their numbers turned back into nodes, are just these.
spec fn spells<Node: Owned + Equal>(
  nodes: [Node],
  edges: [edgeshard.Edge],
  named: [NamedEdge<Node>],
) -> Bool {
  edges.size == named.size and every at, edge in edges {
    nodes.get(edge.source) == named[at].source and nodes.get(edge.target) == named[at].target
  }
}

// Places one more edge after any stream, as a caller does who gives no `max_lead`. Returns the
// sharder as it was before that edge, and the edge's shard.
pub fn place_without_lead<Node: Key + Copy + Owned>(
  shard_count: ShardCount,
  capacity: Size,
  earlier: [NamedEdge<Node>],
  edge: NamedEdge<Node>,
) -> (Sharder<Node>, u32) {
  // Any shard that's under its capacity has room, however far ahead of the others it is.
  claim if succeeds {
    every shard in 0..shard_count {
      result.0.has_room(shard) == (result.0.edges_on(shard).size < capacity)
    }
  }

  // So only the capacity can keep an edge from its endpoints, or make it copy more of them.
  claim if succeeds {
    every other in 0..shard_count {
      if result.0.edges_on(other).size < capacity {
        endpoints_among(result.0.nodes_on(result.1), edge)
          >= endpoints_among(result.0.nodes_on(other), edge)
      }
    }
  }

  var sharder = Sharder<Node>.new(shard_count, capacity)
  for past in earlier {
    invariant sharder.shard_count() == shard_count and sharder.capacity() == capacity

    // The default lead is more than any shard can have, so it never holds one back.
    invariant sharder.max_lead() >= capacity

    sharder.add(past.source, past.target)
  }

  before = copy sharder
  (before, sharder.add(edge.source, edge.target).shard)
}

spec fn endpoints_among<Node: Owned + Equal>(nodes: [Node], edge: NamedEdge<Node>) -> Int {
  Int(nodes.has(edge.source)) + Int(nodes.has(edge.target))
}

// Places an edge in two streams that differ only in their homes. It goes to the same place in both,
// and they still differ in nothing else, so the same holds for the next edge.
pub fn place_in_both<Node: Key + Copy + Owned>(
  edit first: Sharder<Node>,
  edit second: Sharder<Node>,
  edge: NamedEdge<Node>,
) -> (Placement, Placement) {
  proved require first.differs_only_in_homes(second)
  claim first.differs_only_in_homes(second)
  claim if succeeds { result.0 == result.1 }

  (first.add(edge.source, edge.target), second.add(edge.source, edge.target))
}

// `Sharder.set_home` panics for a shard that doesn't exist, so this says that it takes any other.
pub fn set_home_in_range<Node: Key + Copy + Owned>(
  edit sharder: Sharder<Node>,
  node: Node,
  shard: Int,
) {
  proved require 0 <= shard < sharder.shard_count()
  claim never panics

  sharder.set_home(node, shard)
}

// The claim on `Sharder.add` allows any panic in `count_edge`, so this says when there's none.
pub fn count_edge_below_limit(edit footprint: Footprint) {
  require footprint.degree < 1 << 56
  claim never panics

  footprint.count_edge()
}

// A generic function is only proved for the types that it's called with, so these calls choose
// them. The last stands for a caller's own type, and has a tuple, an optional and a list in it.
pub fn use_each_node_type(number: Int, name: Text, account: Account) {
  use_every_call<Int>(number)
  use_every_call<Text>(name)
  use_every_call<Account>(account)
}

pub data Account { bank: Text?, branch: (Int, Int), number: List<u8> }

fn use_every_call<Node: Key + Copy + Owned>(node: Node) {
  edge = NamedEdge<Node> { source: node, target: node }
  _ = place_without_lead<Node>(1, 1, [], edge)
  var plain = Sharder<Node>.new(1, 1), with_home = copy plain
  set_home_in_range<Node>(edit with_home, node, 0)
  _ = place_in_both<Node>(edit plain, edit with_home, edge)
  (graph, _) = shard_stream<Node>(1, 1, 1, [edge])
  _ = graph.master_of(node)
  _ = graph.improve().1.carry<Node>([[node]])
}
