// Picks the master copy of every node.
import ./directory { Directory, is_copy_of }
import ./footprint { Replica }

// Returns the master of each node on each shard, laid out as `directory.nodes` is. Any copy would
// cost the same number of messages, so each node's master goes to the shard that has fewest so far.
pub fn choose_masters<Node: Key + Copy + Owned>(directory: Directory<Node>) -> List<List<Replica>> {
  claim are_copies(directory.nodes, result)
  claim every _, footprint in directory.footprints { agree(footprint.replicas, result) }

  var masters = List.filled_by(directory.nodes.size, shard => {
    List.filled_by(directory.nodes[shard].size, local => Replica {
      shard: u32(shard),
      local: u32(local),
    })
  })

  var counts = lone_node_counts(directory)
  for _, footprint in directory.footprints {
    invariant are_copies(directory.nodes, masters)
    invariant every node, done in directory.footprints {
      _rest.has(node) or agree(done.replicas, masters)
    }

    if footprint.replicas.size < 2 { continue }
    master = footprint.replicas.min_by(replica => counts[replica.shard])
      else panic("the node has replicas")

    counts[master.shard] += 1
    set_master(edit masters, footprint.replicas, master)
  }

  masters
}

fn set_master(edit masters: List<List<Replica>>, replicas: [Replica], master: Replica) {
  claim masters.size == old masters.size
  claim every shard, row in masters {
    row.size == (old masters)[shard].size and every local, now in row {
      now == if is_among(replicas, shard, local) { master } else { (old masters)[shard][local] }
    }
  }

  for replica in replicas { masters[replica.shard][replica.local] = master }
}

// A node that's on one shard has no choice of master. Counting those first lets the others fill in
// around them.
fn lone_node_counts<Node: Key + Copy + Owned>(directory: Directory<Node>) -> List<Int> {
  var counts = List.filled(directory.nodes.size, 0)
  for _, footprint in directory.footprints {
    if footprint.replicas is [only] { counts[only.shard] += 1 }
  }

  counts
}

// Each node on each shard has an entry in `masters`, which is a copy of the same node.
pub spec fn are_copies<Node: Exact + Equal>(nodes: [List<Node>], masters: [List<Replica>]) -> Bool {
  masters.size == nodes.size and every shard, row in nodes {
    masters[shard].size == row.size
      and every local, node in row { is_copy_of(nodes, masters[shard][local], node) }
  }
}

// These replicas all have the same master.
pub spec fn agree(replicas: [Replica], masters: [List<Replica>]) -> Bool {
  every replica in replicas {
    master_at(masters, replica) == master_at(masters, replicas[0])
  }
}

pub spec fn master_at(masters: [List<Replica>], replica: Replica) -> Replica? {
  try (try masters.get(replica.shard)).get(replica.local)
}

spec fn is_among(replicas: [Replica], shard: Int, local: Int) -> Bool {
  any replica in replicas { replica.shard == shard and replica.local == local }
}
