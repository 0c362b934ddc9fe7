// Picks the master copy of every node.
import ./directory { Directory, is_copy_of }
import ./footprint { Footprint, Replica }

// Returns the master of each node on each shard, laid out as `directory.nodes` is. Any copy would
// cost the same number of messages, so a master that isn't at home goes to the shard that has
// fewest so far.
pub fn choose_masters<Node: Key + Copy + Owned>(
  directory: Directory<Node>,
  homes: Map<Node, u32>,
) -> List<List<Replica>> {
  claim are_copies(directory.nodes, result)
  claim every _, footprint in directory.footprints { agree(footprint.replicas, result) }
  claim are_spread(with_homes(directory.footprints, homes), result)
  claim every node in with_homes(directory.footprints, homes) { keeps_home(node, result) }

  var masters = List.filled_by(directory.nodes.size, shard => {
    List.filled_by(directory.nodes[shard].size, local => Replica {
      shard: u32(shard),
      local: u32(local),
    })
  })

  var counts = fixed_master_counts(directory, homes)
  spec nodes = with_homes(directory.footprints, homes)
  spec var choices = List<u32?>()
  for turn in 0..directory.footprints.size {
    invariant are_copies(directory.nodes, masters)
    invariant choices.size == turn and counts.size == directory.nodes.size
    invariant every done in 0..turn { agree(nodes[done].replicas, masters) }
    invariant every done in 0..turn { keeps_home(nodes[done], masters) }
    invariant every done in 0..turn { choices[done] == choice_for(nodes[done], masters) }
    invariant every shard, count in counts { count == masters_on(shard, nodes, choices) }
    invariant every done in 0..turn {
      is_emptiest(choices[done], nodes[done], nodes, choices[..done])
    }

    footprint = directory.footprints.value_at(turn)

    // No two nodes share a copy, so this choice leaves the earlier ones alone.
    prove every done in 0..turn {
      every replica in nodes[done].replicas {
        not is_among(footprint.replicas, replica.shard, replica.local)
      }
    }

    if footprint.replicas.size < 2 {
      spec choices += [none]
      continue
    }

    if copy_at_home(directory.footprints.key_at(turn), footprint, homes) is some(at_home) {
      set_master(edit masters, footprint.replicas, at_home)
      spec choices += [none]
      continue
    }

    master = footprint.replicas.min_by(replica => counts[replica.shard])
      else panic("the node has replicas")

    counts[master.shard] += 1
    set_master(edit masters, footprint.replicas, master)
    spec choices += [master.shard]
  }

  prove choices == nodes.map(node => choice_for(node, masters))
  masters
}

fn set_master(edit masters: List<List<Replica>>, replicas: [Replica], master: Replica) {
  claim masters.size == old masters.size
  claim every shard, row in masters {
    row.size == (old masters)[shard].size and every local, now in row {
      now == if is_among(replicas, shard, local) { master } else { (old masters)[shard][local] }
    }
  }

  for replica in replicas { masters[replica.shard][replica.local] = master }
}

// A node that's on one shard, or has a copy at its home, has no choice of master. Counting those
// first lets the others fill in around them.
fn fixed_master_counts<Node: Key + Copy + Owned>(
  directory: Directory<Node>,
  homes: Map<Node, u32>,
) -> List<Int> {
  claim result.size == directory.nodes.size
  claim every shard, count in result {
    count == with_homes(directory.footprints, homes).count(node => is_fixed_on(node, shard))
  }

  var counts = List.filled(directory.nodes.size, 0)
  spec nodes = with_homes(directory.footprints, homes)
  for turn in 0..directory.footprints.size {
    // The prover can find these itself, but only by a long search.
    invariant counts.size == directory.nodes.size
    invariant every shard, count in counts {
      count == nodes[..turn].count(node => is_fixed_on(node, shard))
    }

    footprint = directory.footprints.value_at(turn)
    if footprint.replicas is [only] {
      counts[only.shard] += 1
    } else if copy_at_home(directory.footprints.key_at(turn), footprint, homes) is some(at_home) {
      counts[at_home.shard] += 1
    }
  }

  counts
}

// Returns none if the node has no home, or has no edge there. A master has to be with an edge.
fn copy_at_home<Node: Key + Copy + Owned>(
  node: Node,
  footprint: Footprint,
  homes: Map<Node, u32>,
) -> Replica? {
  shard = try homes.get(node)
  Replica { shard, local: try footprint.local_on(shard) }
}

// All that the choice of a master knows about its node.
pub spec data Whereabouts { replicas: List<Replica>, home: u32? }

pub spec fn with_homes<Node: Key + Copy + Owned>(
  footprints: Map<Node, Footprint>,
  homes: Map<Node, u32>,
) -> [Whereabouts] {
  footprints.entry_list()
    .map(entry => Whereabouts { replicas: entry.value.replicas, home: homes.get(entry.key) })
}

// Each node on each shard has an entry in `masters`, which is a copy of the same node.
pub spec fn are_copies<Node: Exact + Equal>(nodes: [List<Node>], masters: [List<Replica>]) -> Bool {
  masters.size == nodes.size and every shard, row in nodes {
    masters[shard].size == row.size
      and every local, node in row { is_copy_of(nodes, masters[shard][local], node) }
  }
}

// If the node has a copy at its home, that one is the master.
spec fn keeps_home(node: Whereabouts, masters: [List<Replica>]) -> Bool {
  every replica in node.replicas {
    if node.home == replica.shard { master_at(masters, replica) == replica }
  }
}

// Taking the nodes in turn, each that has a choice has its master on the first of its shards that
// has the fewest so far.
pub spec fn are_spread(nodes: [Whereabouts], masters: [List<Replica>]) -> Bool {
  choices = nodes.map(node => choice_for(node, masters))
  every turn, node in nodes { is_emptiest(choices[turn], node, nodes, choices[..turn]) }
}

// The shard of a node's master, or none if the node has no choice.
spec fn choice_for(node: Whereabouts, masters: [List<Replica>]) -> u32? {
  if has_choice(node) { master_at(masters, node.replicas[0])?.shard } else { none }
}

spec fn is_emptiest(
  choice: u32?,
  node: Whereabouts,
  nodes: [Whereabouts],
  earlier: [u32?],
) -> Bool {
  shard = choice else return not has_choice(node)
  every other in node.replicas {
    (masters_on(shard, nodes, earlier), shard)
      <= (masters_on(other.shard, nodes, earlier), other.shard)
  }
}

// Counts the nodes whose masters have to be on this shard, and those that have been put there.
spec fn masters_on(shard: Int, nodes: [Whereabouts], choices: [u32?]) -> Int {
  nodes.count(node => is_fixed_on(node, shard))
    + choices.count(choice => choice is some(chosen) and chosen == shard)
}

spec fn has_choice(node: Whereabouts) -> Bool {
  node.replicas.size >= 2 and every replica in node.replicas { node.home != replica.shard }
}

spec fn is_fixed_on(node: Whereabouts, shard: Int) -> Bool {
  any replica in node.replicas {
    replica.shard == shard and (node.replicas.size == 1 or node.home == replica.shard)
  }
}

// These replicas all have the same master.
pub spec fn agree(replicas: [Replica], masters: [List<Replica>]) -> Bool {
  every replica in replicas {
    master_at(masters, replica) == master_at(masters, replicas[0])
  }
}

pub spec fn master_at(masters: [List<Replica>], replica: Replica) -> Replica? {
  try (try masters.get(replica.shard)).get(replica.local)
}

spec fn is_among(replicas: [Replica], shard: Int, local: Int) -> Bool {
  any replica in replicas { replica.shard == shard and replica.local == local }
}
