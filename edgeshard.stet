// Splits a stream of edges into balanced shards, copying the busiest nodes across them.

pub module

import ./directory { Directory }
import ./exchange
import ./footprint
import ./loads { Loads }
import ./partition
import ./placement
import ./shard as shards

pub type ShardCount = loads.ShardCount
pub type Edge = shards.Edge
pub type Replica = footprint.Replica
pub type Phase = shards.Phase
pub type ExchangeLists = exchange.ExchangeLists
pub type Shard<Node: Owned> = shards.Shard<Node>
pub type Partition<Node: Key + Copy + Owned> = partition.Partition<Node>

// Where an edge went. It's final, so the edge can be sent on to its shard at once.
pub data Placement { shard: u32, edge: Edge }

// Every shard has as many edges as its capacity allows.
pub data Full { shard_count: Size, capacity: Size }

Full is Shown {
  fn text(self) -> Text {
    "all {@shard_count} shards are at their capacity of {@capacity} edges"
  }
}

// Returns the least capacity that fits this many edges, with a percentage to spare. Less slack
// makes the shards more even, and more of it saves copies near the end of the stream.
pub fn capacity_for(edge_count: Size, shard_count: ShardCount, slack_percent: Size = 0) -> Size {
  claim result * shard_count >= edge_count
  claim if slack_percent == 0 { (result - 1) * shard_count < edge_count }

  divisor = 100 * shard_count
  share = (i128(edge_count) * (100 + slack_percent) + divisor - 1) / divisor

  // No shard can use more room than all of the edges take.
  Size(min(share, edge_count))
}

// Takes a graph's edges one at a time. A node can be any value that can be a Map's key.
pub type Sharder<Node: Key + Copy + Owned> {
  loads: Loads,
  directory: Directory<Node>,
  edges: List<List<Edge>>,
}

// The capacity is the most edges that one shard may hold.
pub fn Sharder.new(shard_count: ShardCount, capacity: Size) -> Sharder<Node> {
  Sharder {
    loads: Loads.new(shard_count, capacity),
    directory: Directory<Node>.new(shard_count),
    edges: List.filled(shard_count, List<Edge>()),
  }
}

// Places an edge. Its direction is kept, and a loop or a repeated edge is an edge like any other.
pub fn Sharder.add(edit self, source: Node, target: Node) -> ignorable Placement fails Full {
  if @loads.is_full() {
    fail Full { shard_count: @edges.size, capacity: @loads.capacity }
  }

  shard = placement.choose_shard(@loads, @directory.footprint(source), @directory.footprint(target))
  edge = Edge {
    source: @directory.add_endpoint(source, shard),
    target: @directory.add_endpoint(target, shard),
  }

  @edges[shard].push(edge)
  @loads.add_edge(shard)
  Placement { shard, edge }
}

// Ends the stream, and picks every node's master.
pub fn Sharder.finish(take self) -> Partition<Node> {
  Sharder { directory, edges, .. } = take self
  partition.build(directory, edges)
}
