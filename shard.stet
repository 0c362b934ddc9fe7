// One finished shard, as plain data that needs nothing from the others.
import bytes { Bytes }
import json { Json }
import ./exchange { ExchangeLists }
import ./footprint { Replica }

// An edge, between two of its shard's local node numbers.
pub data Edge { source: u32, target: u32 }

// A gather takes values from mirrors to their masters, and a spread takes them back.
pub type Phase = gather | spread

// `nodes` and `masters` are indexed by local number, and `edges` is in the order of the stream, or
// in an improved partition, of their old places.
pub data Shard<Node: Owned> {
  index: u32,
  nodes: List<Node>,
  edges: List<Edge>,
  masters: List<Replica>,
  mirror_lists: ExchangeLists,
  master_lists: ExchangeLists,
}

// These let a shard be sent to the machine that will work on it.
Shard<Node: Owned + Bytes<For>> is Bytes
Shard<Node: Owned + Json> is Json

// Whether this shard's copy of a node is the master. Any other copy is called a mirror.
pub fn Shard.is_master(self, local: Size) -> Bool { @masters[local].shard == @index }

// Returns the nodes whose values this shard sends to each peer.
pub fn Shard.sends(self, phase: Phase) -> read ExchangeLists {
  match phase {
    :gather => @mirror_lists
    :spread => @master_lists
  }
}

// Returns the nodes that the values from each peer are for, in the order that they're sent.
pub fn Shard.receives(self, phase: Phase) -> read ExchangeLists {
  match phase {
    :gather => @master_lists
    :spread => @mirror_lists
  }
}

// The edges use the local numbers below `node_count`, and every one of them.
pub spec fn is_compact(node_count: Int, edges: [Edge]) -> Bool {
  (every edge in edges { edge.source < node_count and edge.target < node_count })
    and every local in 0..node_count { has_edge_at(edges, local) }
}

// A local graph stays compact if each end of a new edge is a node that it has, or else the next.
pub proof fn stays_compact(old_count: Int, node_count: Int, edges: [Edge], edge: Edge) {
  require is_compact(old_count, edges)
  require edge.source <= old_count and edge.target <= max(old_count, edge.source + 1)
  require node_count == max(max(old_count, edge.source + 1), edge.target + 1)
  claim is_compact(node_count, edges + [edge])
}

pub spec fn has_edge_at(edges: [Edge], local: Int) -> Bool {
  any edge in edges { edge.source == local or edge.target == local }
}

// Either neither shard has a list for the other, or the two name the same nodes in the same order.
pub spec fn lists_match<Node: Owned + Equal>(
  sender: Shard<Node>,
  receiver: Shard<Node>,
  phase: Phase,
) -> Bool {
  sent = sender.sends(phase).get(receiver.index)
    else return not receiver.receives(phase).has(sender.index)
  received = receiver.receives(phase).get(sender.index) else return false
  sent.size == received.size and every at in 0..sent.size {
    sent[at] < sender.nodes.size
      and received[at] < receiver.nodes.size
      and sender.nodes[sent[at]] == receiver.nodes[received[at]]
  }
}
