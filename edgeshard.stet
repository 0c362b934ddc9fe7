// Splits a stream of edges into balanced shards, copying the busiest nodes across them.

pub module

import ./directory { Directory }
import ./exchange
import ./footprint { Footprint }
import ./loads { Loads }
import ./moves
import ./partition
import ./placement
import ./shard as shards

pub type ShardCount = loads.ShardCount
pub type Lead = loads.Lead
pub type Edge = shards.Edge
pub type Replica = footprint.Replica
pub type Phase = shards.Phase
pub type ExchangeLists = exchange.ExchangeLists
pub type Shard<Node: Owned> = shards.Shard<Node>
pub type Partition<Node: Key + Copy + Owned> = partition.Partition<Node>
pub type Place = moves.Place
pub type Moves = moves.Moves

// Where an edge went. The stream never moves it, so the edge can be sent on to its shard at once.
// Improving may move it, and then `Moves` says where to.
pub data Placement { shard: u32, edge: Edge }

// Every shard has as many edges as its capacity allows.
pub data Full { shard_count: Size, capacity: Size }

Full is Shown {
  fn text(self) -> Text {
    "all {@shard_count} shards are at their capacity of {@capacity} edges"
  }
}

// Returns the least capacity that fits this many edges, with a percentage to spare. Less slack
// makes the shards more even, and more of it lets an edge join its endpoints more often. It never
// returns more than the number of edges.
pub fn capacity_for(edge_count: Size, shard_count: ShardCount, slack_percent: Size = 0) -> Size {
  claim never panics

  // The edges fit, and so does the slack unless one shard can take them all. One less wouldn't do.
  spec wanted = edge_count * (100 + slack_percent)
  claim result == edge_count or (result < edge_count and 100 * result * shard_count >= wanted)
  claim 100 * (result - 1) * shard_count < wanted

  divisor = 100 * shard_count
  share = (i128(edge_count) * (100 + slack_percent) + divisor - 1) / divisor

  // No shard can use more room than all of the edges take.
  Size(min(share, edge_count))
}

// Takes a graph's edges one at a time. A node can be any Map key that isn't borrowed.
pub type Sharder<Node: Key + Copy + Owned> {
  loads: Loads,
  directory: Directory<Node>,
  edges: List<List<Edge>>,
  homes: Map<Node, u32>,
}
  claim @loads.counts.size == @edges.size and @directory.nodes.size == @edges.size
  claim every shard, edges in @edges { @loads.counts[shard] == edges.size }
  claim every shard, edges in @edges { shards.is_compact(@directory.nodes[shard].size, edges) }

// The capacity is the most edges that one shard may hold. With a `max_lead`, a shard that's that
// many edges ahead of the emptiest has no room until the others catch up. That keeps shards even
// however long the stream is, and spreads hubs out before their first shards have filled.
pub fn Sharder.new(
  shard_count: ShardCount,
  capacity: Size,
  max_lead: Lead = loads.any_lead,
) -> Sharder<Node> {
  claim never panics
  claim result.shard_count() == shard_count and result.capacity() == capacity
  claim result.max_lead() == max_lead
  claim every shard in 0..shard_count { result.edges_on(shard).is_empty() }
  claim every node: Node { result.degree(node) == 0 and result.home_of(node) is none }

  Sharder {
    loads: Loads.new(shard_count, capacity, max_lead),
    directory: Directory<Node>.new(shard_count),
    edges: List.filled(shard_count, List<Edge>()),
    homes: Map(),
  }
}

// Places an edge. Its direction is kept, and a loop or a repeated edge is an edge like any other.
pub fn Sharder.add(edit self, source: Node, target: Node) -> ignorable Placement fails Full {
  spec before = old self

  // Short of outgrowing memory or a Map, the only panic is for a degree that would pass 2^56.
  claim never panics except [Footprint.count_edge]

  // An edge is refused only when every shard is full, and then nothing changes.
  claim fails == every shard in 0..@shard_count() { before.edges_on(shard).size == @capacity() }
  claim if fails { identical(self, before) }
  claim @shard_count() == before.shard_count() and @capacity() == before.capacity()
  claim @max_lead() == before.max_lead()
  claim every node: Node { @home_of(node) == before.home_of(node) }

  // One shard that had room gains the edge, and no node's number ever changes.
  claim if succeeds {
    result.shard < @shard_count() and before.has_room(result.shard)
  }

  claim if succeeds {
    every shard in 0..@shard_count() {
      @edges_on(shard)
        == before.edges_on(shard) + if shard == result.shard { [result.edge] } else { [] }
    }
  }

  claim every shard in 0..@shard_count() { before.nodes_on(shard).is_prefix_of(@nodes_on(shard)) }
  claim if succeeds {
    @nodes_on(result.shard).get(result.edge.source) == source
      and @nodes_on(result.shard).get(result.edge.target) == target
  }

  // No shard with room would have needed fewer copies, or a copy of a better-connected endpoint.
  claim if succeeds {
    every other in 0..@shard_count() {
      if before.has_room(other) {
        before.cost(result.shard, source, target) <= before.cost(other, source, target)
      }
    }
  }

  claim if succeeds {
    every node: Node {
      @degree(node) == before.degree(node) + Int(node == source) + Int(node == target)
    }
  }

  if @loads.is_full() {
    fail Full { shard_count: @edges.size, capacity: @loads.capacity }
  }

  shard = placement.choose_shard(@loads, @directory.footprint(source), @directory.footprint(target))
  edge = Edge {
    source: @directory.add_endpoint(source, shard),
    target: @directory.add_endpoint(target, shard),
  }

  // An end that's new to the shard got the next number, so there's still no gap.
  proof shards.stays_compact(
    before.directory.nodes[shard].size,
    @directory.nodes[shard].size,
    @edges[shard],
    edge,
  )
  @edges[shard].push(edge)
  @loads.add_edge(shard)
  Placement { shard, edge }
}

// Asks for a node's master to be on this shard, in place of any home that it had. A home moves no
// edge, so it only applies in a partition that has one of the node's edges there. It panics if
// there's no such shard.
pub fn Sharder.set_home(edit self, node: Node, shard: Int) {
  // It only returns for a shard that exists, and changes nothing but this node's home.
  claim 0 <= shard < @shard_count()
  claim @home_of(node) is some(home) and home == shard
  claim every other: Node {
    other == node or @home_of(other) == (old self).home_of(other)
  }

  claim @differs_only_in_homes(old self)

  if not (0 <= shard < @edges.size) { panic("a home has to be a shard that exists") }
  @homes[node] = u32(shard)
}

// Ends the stream, and picks every node's master.
pub fn Sharder.finish(take self) -> Partition<Node> {
  claim never panics
  claim result.shards.size == (old self).shard_count()
  claim every index, shard in result.shards {
    shard.nodes == (old self).nodes_on(index) and shard.edges == (old self).edges_on(index)
  }

  claim every node: Node { result.home_of(node) == (old self).home_of(node) }
  claim every shard in result.shards { shard.edges.size <= (old self).capacity() }
  claim every shard in result.shards {
    every other in result.shards { shard.edges.size - other.edges.size <= (old self).max_lead() }
  }

  Sharder { directory, edges, homes, .. } = take self
  partition.build(directory, edges, homes)
}

// The claims above are written in these terms, which are never compiled.

pub spec fn Sharder.shard_count(self) -> Int { @edges.size }
pub spec fn Sharder.capacity(self) -> Int { @loads.capacity }
pub spec fn Sharder.max_lead(self) -> Int { @loads.max_lead }
pub spec fn Sharder.degree(self, node: Node) -> Int { @directory.degree(node) }
pub spec fn Sharder.home_of(self, node: Node) -> u32? { @homes.get(node) }

pub spec fn Sharder.differs_only_in_homes(self, other: Sharder<Node>) -> Bool {
  identical(@loads, other.loads)
    and identical(@directory, other.directory)
    and @edges == other.edges
}

pub spec fn Sharder.has_room(self, shard: Int) -> Bool {
  load = @edges_on(shard).size
  load < @capacity()
    and every other in 0..@shard_count() { load - @edges_on(other).size < @max_lead() }
}

pub spec fn Sharder.edges_on(self, shard: Int) -> [Edge] {
  if 0 <= shard < @edges.size { @edges[shard] } else { [] }
}

pub spec fn Sharder.nodes_on(self, shard: Int) -> [Node] {
  if 0 <= shard < @edges.size { @directory.nodes[shard] } else { [] }
}

// What putting an edge on a shard would cost, most important first: the number of endpoints that
// it copies, how poorly connected those are, and how many edges the shard has already. The shard's
// number breaks a tie.
pub spec fn Sharder.cost(self, shard: Int, source: Node, target: Node) -> (Int, Int, Int, Int) {
  copies_source = not @nodes_on(shard).has(source)
  copies_target = not @nodes_on(shard).has(target)
  copied_degree = (if copies_source { @degree(source) } else { 0 })
    + (if copies_target { @degree(target) } else { 0 })
  (Int(copies_source) + Int(copies_target), -copied_degree, @edges_on(shard).size, shard)
}
