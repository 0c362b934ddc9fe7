// Numbers the nodes on each shard, and finds a node's copies from its name.
import ./footprint { Footprint, Replica }
import ./loads { ShardCount }

const nowhere = Footprint.new()

// `nodes[shard][local]` is the node that has that number on that shard.
pub type Directory<Node: Key + Copy + Owned> {
  pub readonly nodes: List<List<Node>>,
  pub readonly footprints: Map<Node, Footprint>,
}

pub fn Directory.new(shard_count: ShardCount) -> Directory<Node> {
  Directory { nodes: List.filled(shard_count, List<Node>()), footprints: Map() }
}

// A node that hasn't been seen has no edges and no replicas.
pub fn Directory.footprint(self, node: Node) -> read Footprint {
  @footprints.get(node) else nowhere
}

// Counts one end of an edge, and returns the node's number on the edge's shard. If the node isn't
// there yet, it gets the next one.
pub fn Directory.add_endpoint(edit self, node: Node, shard: u32) -> u32 {
  edit footprint = @footprints.get_or_insert(node, Footprint.new())
  footprint.degree += 1
  if footprint.local_on(shard) is some(local) { return local }

  // A Map has fewer than 2^32 keys, so a shard has fewer nodes than that.
  local = u32(@nodes[shard].size)
  @nodes[shard].push(node)
  footprint.add_replica(Replica { shard, local })
  local
}

pub fn Directory.into_parts(take self) -> (List<List<Node>>, Map<Node, Footprint>) {
  Directory { nodes, footprints } = take self
  (nodes, footprints)
}
