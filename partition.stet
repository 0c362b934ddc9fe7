// The finished shards of a graph.
import ./directory { Directory }
import ./exchange { list_masters, list_mirrors }
import ./footprint { Footprint, Replica }
import ./masters { choose_masters }
import ./shard { Edge, Shard }

pub type Partition<Node: Key + Copy + Owned> {
  pub readonly shards: List<Shard<Node>>,
  footprints: Map<Node, Footprint>,
}

pub fn build<Node: Key + Copy + Owned>(
  take directory: Directory<Node>,
  take edges: List<List<Edge>>,
) -> Partition<Node> {
  var masters = choose_masters(directory)
  var mirror_lists = List.filled_by(masters.size, index => list_mirrors(u32(index), masters[index]))
  var master_lists = list_masters(mirror_lists, masters)

  var shards = List<Shard<Node>>()
  (node_lists, footprints) = directory.into_parts()
  for index, nodes in take node_lists {
    shards.push(Shard {
      index: u32(index),
      nodes,
      edges: replace(edit edges[index], []),
      masters: replace(edit masters[index], []),
      mirror_lists: replace(edit mirror_lists[index], Map()),
      master_lists: replace(edit master_lists[index], Map()),
    })
  }

  Partition { shards, footprints }
}

pub fn Partition.node_count(self) -> Size { @footprints.size }

// Counts the copies of nodes beyond their masters. A gather or a spread sends one value for each.
pub fn Partition.mirror_count(self) -> Size {
  @shards.sum(shard => shard.nodes.size) - @node_count()
}

// Returns every copy of a node, in order of their shards. A node that's on no edge has none.
pub fn Partition.replicas_of(self, node: Node) -> [Replica] {
  footprint = @footprints.get(node) else return []
  footprint.replicas
}

// Returns none for a node that's on no edge.
pub fn Partition.master_of(self, node: Node) -> Replica? {
  replica = try @replicas_of(node).first()
  @shards[replica.shard].masters[replica.local]
}
