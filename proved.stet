// This file is only here for its proofs, which follow a whole stream from `new` to `finish`. It has
// no "pub module" line, so the package's users can't import it.
import ./edgeshard { Lead, Partition, ShardCount, Sharder }

pub data NamedEdge { source: Text, target: Text }

// Returns the shards, and the edges that each was reported to have taken.
pub fn shard_stream(
  shard_count: ShardCount,
  capacity: Size,
  max_lead: Lead,
  stream: [NamedEdge],
) -> (Partition<Text>, List<List<NamedEdge>>) {
  // Any stream that fits is accepted.
  claim succeeds == (stream.size <= shard_count * capacity)

  // The shards hold each edge as many times as the stream did, and no other edges.
  claim if succeeds {
    every edge: NamedEdge {
      result.1.sum(edges => edges.count_of(edge)) == stream.count_of(edge)
    }
  }

  claim if succeeds {
    result.0.shards.size == result.1.size and every index, shard in result.0.shards {
      shard.edges.size <= capacity and spells(shard.nodes, shard.edges, result.1[index])
    }
  }

  var sharder = Sharder<Text>.new(shard_count, capacity, max_lead)
  var placed = List.filled(shard_count, List<NamedEdge>())
  for at, edge in stream {
    invariant sharder.shard_count() == shard_count and sharder.capacity() == capacity
    invariant placed.size == shard_count and placed.sum(edges => edges.size) == at
    invariant every edges in placed { edges.size <= capacity }
    invariant every other: NamedEdge {
      placed.sum(edges => edges.count_of(other)) == stream[..at].count_of(other)
    }

    invariant every shard, edges in placed {
      spells(sharder.nodes_on(shard), sharder.edges_on(shard), edges)
    }

    placed[sharder.add(edge.source, edge.target).shard].push(edge)
  }

  (sharder.finish(), placed)
}

// Whether a local graph's edges, with their numbers turned back into nodes, are just these.
spec fn spells(nodes: [Text], edges: [edgeshard.Edge], named: [NamedEdge]) -> Bool {
  edges.size == named.size and every at, edge in edges {
    nodes.get(edge.source) == named[at].source and nodes.get(edge.target) == named[at].target
  }
}

// Places one more edge after any stream, as a caller does who gives no `max_lead`. Returns the
// sharder as it was before that edge, and the edge's shard.
pub fn place_without_lead(
  shard_count: ShardCount,
  capacity: Size,
  earlier: [NamedEdge],
  edge: NamedEdge,
) -> (Sharder<Text>, u32) {
  // Any shard that's under its capacity has room, however far ahead of the others it is.
  claim if succeeds {
    every shard in 0..shard_count {
      result.0.has_room(shard) == (result.0.edges_on(shard).size < capacity)
    }
  }

  // So only the capacity can keep an edge from its endpoints, or make it copy more of them.
  claim if succeeds {
    every other in 0..shard_count {
      if result.0.edges_on(other).size < capacity {
        endpoints_among(result.0.nodes_on(result.1), edge)
          >= endpoints_among(result.0.nodes_on(other), edge)
      }
    }
  }

  var sharder = Sharder<Text>.new(shard_count, capacity)
  for past in earlier {
    invariant sharder.shard_count() == shard_count and sharder.capacity() == capacity
    invariant sharder.max_lead() >= capacity

    sharder.add(past.source, past.target)
  }

  before = copy sharder
  (before, sharder.add(edge.source, edge.target).shard)
}

spec fn endpoints_among(nodes: [Text], edge: NamedEdge) -> Int {
  Int(nodes.has(edge.source)) + Int(nodes.has(edge.target))
}

// A generic function is only proved for the types that it's called with.
pub fn find_master(graph: Partition<Text>, node: Text) -> edgeshard.Replica? {
  graph.master_of(node)
}
