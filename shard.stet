// One finished shard, as plain data that needs nothing from the others.
import ./footprint { Replica }

// An edge, between two of its shard's local node numbers.
pub data Edge { source: u32, target: u32 }

// `nodes` and `masters` are indexed by local number, and `edges` is in the order of the stream.
pub data Shard<Node: Owned> {
  index: u32,
  nodes: List<Node>,
  edges: List<Edge>,
  masters: List<Replica>,
}

// Whether this shard's copy of a node is the master. Any other copy is called a mirror.
pub fn Shard.is_master(self, local: Size) -> Bool { @masters[local].shard == @index }
