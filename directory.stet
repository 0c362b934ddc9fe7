// Numbers the nodes on each shard, and finds a node's copies from its name.
import ./footprint { Footprint, Replica }
import ./loads { ShardCount }

const nowhere = Footprint.new()

// `nodes[shard][local]` is the node that has that number on that shard.
pub type Directory<Node: Key + Copy + Owned> {
  pub readonly nodes: List<List<Node>>,
  pub readonly footprints: Map<Node, Footprint>,
}
  claim @nodes.size < 1 << 32
  // Each field is the other's inverse.
  claim every node, footprint in @footprints {
    every replica in footprint.replicas { is_copy_of(@nodes, replica, node) }
  }
  claim every shard, nodes in @nodes {
    every local, node in nodes {
      @footprints.get(node) is some(footprint) and footprint.has_replica(shard, local)
    }
  }

pub fn Directory.new(shard_count: ShardCount) -> Directory<Node> {
  claim result.nodes.size == shard_count and result.footprints.is_empty()
  claim every nodes in result.nodes { nodes.is_empty() }

  Directory { nodes: List.filled(shard_count, List<Node>()), footprints: Map() }
}

// Starts with no copies, like `new`, but takes these nodes to have arrived already, in this order.
pub fn Directory.expecting(shard_count: ShardCount, arrivals: [Node]) -> Directory<Node> {
  proved require arrivals.all_distinct(node => node)
  claim result.nodes.size == shard_count and result.footprints.keys() == arrivals
  claim every nodes in result.nodes { nodes.is_empty() }

  var footprints = Map<Node, Footprint>()
  for at, node in arrivals {
    // The nodes so far are in order.
    invariant footprints.keys() == arrivals[..at]

    // None has a copy yet.
    invariant every _, footprint in footprints { footprint.replicas.is_empty() }

    footprints[node] = Footprint.new()
  }

  Directory { nodes: List.filled(shard_count, List<Node>()), footprints }
}

// A node that hasn't been seen has no edges and no replicas.
pub fn Directory.footprint(self, node: Node) -> read Footprint {
  claim result.degree == @degree(node)
  claim every replica in result.replicas { is_copy_of(@nodes, replica, node) }
  claim every shard, nodes in @nodes { result.is_on(shard) == nodes.has(node) }

  @footprints.get(node) else nowhere
}

// Counts one end of an edge, and returns the node's number on the edge's shard. If the node isn't
// there yet, it gets the next one.
pub fn Directory.add_endpoint(edit self, node: Node, shard: u32) -> u32 {
  proved require shard < @nodes.size
  spec before = (old @nodes)[shard]
  claim @nodes
    == (old @nodes).with_item_at(shard, if before.has(node) { before } else { before + [node] })
  claim result < @nodes[shard].size and @nodes[shard][result] == node
  claim result <= before.size and @nodes[shard].size == max(before.size, result + 1)
  claim every other: Node {
    @degree(other) == (old self).degree(other) + Int(other == node)
  }

  claim if (old @footprints).keys().has(node) { @footprints.keys() == (old @footprints).keys() }

  // A shard's nodes are distinct keys of a Map, so there are fewer than 2^32 of them.
  proof pigeonhole(before, known => known, @footprints.keys())

  edit footprint = @footprints.get_or_insert(node, Footprint.new())
  footprint.count_edge()
  if footprint.local_on(shard) is some(local) { return local }

  local = u32(@nodes[shard].size)
  @nodes[shard].push(node)
  footprint.add_replica(Replica { shard, local })
  local
}

pub fn Directory.into_parts(take self) -> (List<List<Node>>, Map<Node, Footprint>) {
  Directory { nodes, footprints } = take self
  (nodes, footprints)
}

pub spec fn Directory.degree(self, node: Node) -> Int { @footprints.get(node)?.degree else 0 }

pub spec fn is_copy_of<Node: Exact + Equal>(
  nodes: [List<Node>],
  replica: Replica,
  node: Node,
) -> Bool {
  replica.shard < nodes.size
    and replica.local < nodes[replica.shard].size
    and nodes[replica.shard][replica.local] == node
}
