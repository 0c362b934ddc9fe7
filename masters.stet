// Picks the master copy of every node.
import ./directory { Directory }
import ./footprint { Replica }

// Returns the master of each node on each shard, laid out as `directory.nodes` is. Any copy would
// cost the same number of messages, so each node's master goes to the shard that has fewest so far.
pub fn choose_masters<Node: Key + Copy + Owned>(directory: Directory<Node>) -> List<List<Replica>> {
  var masters = List.filled_by(directory.nodes.size, shard => {
    List.filled_by(directory.nodes[shard].size, local => Replica {
      shard: u32(shard),
      local: u32(local),
    })
  })

  var counts = lone_node_counts(directory)
  for _, footprint in directory.footprints {
    if footprint.replicas.size < 2 { continue }
    master = footprint.replicas.min_by(replica => counts[replica.shard])
      else panic("the node has replicas")

    counts[master.shard] += 1
    for replica in footprint.replicas { masters[replica.shard][replica.local] = master }
  }

  masters
}

// A node that's on one shard has no choice of master. Counting those first lets the others fill in
// around them.
fn lone_node_counts<Node: Key + Copy + Owned>(directory: Directory<Node>) -> List<Int> {
  var counts = List.filled(directory.nodes.size, 0)
  for _, footprint in directory.footprints {
    if footprint.replicas is [only] { counts[only.shard] += 1 }
  }

  counts
}
