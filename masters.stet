// Picks the master copy of every node.
import ./directory { Directory, is_copy_of }
import ./footprint { Footprint, Replica }

// The masters so far, and how many each shard has. `needs_choice` has an entry for each node, in
// order, which is true if its master isn't fixed.
type Draft { masters: List<List<Replica>>, counts: List<Int>, needs_choice: List<Bool> }

// Takes the number of nodes on each shard, and returns the master of each, by shard and then by
// local number. Any copy would cost the same number of messages, so a master that isn't fixed goes
// to the shard that has fewest so far.
pub fn choose_masters<Node: Key + Copy + Owned>(
  node_counts: [Size],
  footprints: Map<Node, Footprint>,
  homes: Map<Node, u32>,
) -> List<List<Replica>> {
  spec nodes = with_homes(footprints, homes)
  proved require fit_32_bits(node_counts) and are_laid_out(nodes, node_counts)
  claim has_rows_of(node_counts, result)
  claim every node in nodes { has_master(node, result) }
  claim are_spread(nodes, result)

  // Counting the fixed masters first lets the others fill in around them.
  var draft = with_fixed_masters(node_counts, footprints, homes)
  spec var choices = List<u32?>()
  for turn in 0..footprints.size {
    invariant has_rows_of(node_counts, draft.masters)
    invariant choices.size == turn and draft.counts.size == node_counts.size
    invariant every at, node in nodes {
      if at < turn or not has_choice(node) { has_master(node, draft.masters) }
    }

    invariant every done in 0..turn { choices[done] == choice_for(nodes[done], draft.masters) }
    invariant every shard, count in draft.counts { count == masters_on(shard, nodes, choices) }
    invariant every done in 0..turn {
      is_emptiest(choices[done], nodes[done], nodes, choices[..done])
    }

    if not draft.needs_choice[turn] {
      spec choices += [none]
      continue
    }

    footprint = footprints.value_at(turn)
    master = footprint.replicas.min_by(replica => draft.counts[replica.shard])
      else panic("the node has replicas")

    draft.counts[master.shard] += 1
    set_master(edit draft.masters, footprint.replicas, master)
    spec choices += [master.shard]
  }

  prove choices == nodes.map(node => choice_for(node, draft.masters))
  take draft.masters
}

// Sets and counts the masters that leave no choice.
fn with_fixed_masters<Node: Key + Copy + Owned>(
  node_counts: [Size],
  footprints: Map<Node, Footprint>,
  homes: Map<Node, u32>,
) -> Draft {
  spec nodes = with_homes(footprints, homes)
  proved require fit_32_bits(node_counts) and are_laid_out(nodes, node_counts)
  claim has_rows_of(node_counts, result.masters) and result.counts.size == node_counts.size
  claim result.needs_choice == nodes.map(node => has_choice(node))
  claim every node in nodes { has_choice(node) or has_master(node, result.masters) }
  claim every shard, count in result.counts {
    count == nodes.count(node => is_fixed_on(node, shard))
  }

  // Each copy starts as its own master, which saves writing to the many nodes that have just one.
  var masters = List.filled_by(node_counts.size, shard => {
    List.filled_by(node_counts[shard], local => Replica { shard: u32(shard), local: u32(local) })
  })

  var counts = List.filled(node_counts.size, 0), needs_choice = List.filled(footprints.size, false)
  for turn in 0..footprints.size {
    invariant has_rows_of(node_counts, masters) and counts.size == node_counts.size
    invariant needs_choice.size == nodes.size
    invariant every at, node in nodes { needs_choice[at] == (at < turn and has_choice(node)) }
    invariant every at, node in nodes {
      if node.replicas.size < 2 or (at < turn and not has_choice(node)) {
        has_master(node, masters)
      }
    }

    invariant every shard, count in counts {
      count == nodes[..turn].count(node => is_fixed_on(node, shard))
    }

    footprint = footprints.value_at(turn)
    is_copied = footprint.replicas.size >= 2
    if fixed_master(footprints.key_at(turn), footprint, homes) is some(master) {
      counts[master.shard] += 1
      if is_copied { set_master(edit masters, footprint.replicas, master) }
    } else {
      // The types allow a node with no copies, which has nothing to choose from.
      needs_choice[turn] = is_copied
    }
  }

  Draft { masters, counts, needs_choice }
}

fn set_master(edit masters: List<List<Replica>>, replicas: [Replica], master: Replica) {
  claim masters.size == old masters.size
  claim every shard, row in masters { row.size == (old masters)[shard].size }
  claim every other: Replica {
    master_at(masters, other)
      == if replicas.has(other) { master } else { master_at(old masters, other) }
  }

  for replica in replicas { masters[replica.shard][replica.local] = master }
}

// Returns the node's only copy, or else the one at its home. Any other node has a choice of master.
// That includes one with no edge at its home, since a master has to be with an edge.
fn fixed_master<Node: Key + Copy + Owned>(
  node: Node,
  footprint: Footprint,
  homes: Map<Node, u32>,
) -> Replica? {
  if footprint.replicas is [only] { return only }

  shard = try homes.get(node)
  Replica { shard, local: try footprint.local_on(shard) }
}

// All that the choice of a master knows about its node.
pub spec data Whereabouts { replicas: List<Replica>, home: u32? }

pub spec fn with_homes<Node: Key + Copy + Owned>(
  footprints: Map<Node, Footprint>,
  homes: Map<Node, u32>,
) -> [Whereabouts] {
  footprints.entry_list()
    .map(entry => Whereabouts { replicas: entry.value.replicas, home: homes.get(entry.key) })
}

// A directory lists every copy under its node, so a master that's one of a node's own copies is a
// copy of the right node wherever it's named.
pub proof fn masters_are_copies<Node: Key + Copy + Owned>(
  directory: Directory<Node>,
  homes: Map<Node, u32>,
  masters: [List<Replica>],
) {
  require has_rows_of(directory.nodes.map(nodes => nodes.size), masters)
  require every node in with_homes(directory.footprints, homes) { has_master(node, masters) }
  claim every shard, row in directory.nodes {
    every local, node in row { is_copy_of(directory.nodes, masters[shard][local], node) }
  }
}

// A Replica can name every node of every shard.
spec fn fit_32_bits(node_counts: [Size]) -> Bool {
  node_counts.size < 1 << 32 and every count in node_counts { count <= 1 << 32 }
}

// Every copy has a local number that its shard has, and no two nodes share one.
spec fn are_laid_out(nodes: [Whereabouts], node_counts: [Size]) -> Bool {
  every at, node in nodes {
    every replica in node.replicas {
      replica.shard < node_counts.size
        and replica.local < node_counts[replica.shard]
        and every other_at, other in nodes { other_at == at or not other.replicas.has(replica) }
    }
  }
}

spec fn has_rows_of(node_counts: [Size], masters: [List<Replica>]) -> Bool {
  masters.size == node_counts.size
    and every shard, row in masters { row.size == node_counts[shard] }
}

// The node's copies all name the same one of them. If it has a copy at its home, it's that one.
spec fn has_master(node: Whereabouts, masters: [List<Replica>]) -> Bool {
  agree(node.replicas, masters) and every replica in node.replicas {
    master_at(masters, replica) is some(master)
      and node.replicas.has(master)
      and (node.home != replica.shard or master == replica)
  }
}

// Taking the nodes in turn, each that has a choice has its master on the first of its shards that
// has the fewest so far.
pub spec fn are_spread(nodes: [Whereabouts], masters: [List<Replica>]) -> Bool {
  choices = nodes.map(node => choice_for(node, masters))
  every turn, node in nodes { is_emptiest(choices[turn], node, nodes, choices[..turn]) }
}

// The shard of a node's master, or none if the node has no choice.
spec fn choice_for(node: Whereabouts, masters: [List<Replica>]) -> u32? {
  if has_choice(node) { master_at(masters, node.replicas[0])?.shard } else { none }
}

spec fn is_emptiest(
  choice: u32?,
  node: Whereabouts,
  nodes: [Whereabouts],
  earlier: [u32?],
) -> Bool {
  shard = choice else return not has_choice(node)
  every other in node.replicas {
    (masters_on(shard, nodes, earlier), shard)
      <= (masters_on(other.shard, nodes, earlier), other.shard)
  }
}

// Counts the nodes whose masters have to be on this shard, and those that have been put there.
spec fn masters_on(shard: Int, nodes: [Whereabouts], choices: [u32?]) -> Int {
  nodes.count(node => is_fixed_on(node, shard))
    + choices.count(choice => choice is some(chosen) and chosen == shard)
}

spec fn has_choice(node: Whereabouts) -> Bool {
  node.replicas.size >= 2 and every replica in node.replicas { node.home != replica.shard }
}

spec fn is_fixed_on(node: Whereabouts, shard: Int) -> Bool {
  any replica in node.replicas {
    replica.shard == shard and (node.replicas.size == 1 or node.home == replica.shard)
  }
}

// These replicas all have the same master.
pub spec fn agree(replicas: [Replica], masters: [List<Replica>]) -> Bool {
  every replica in replicas {
    master_at(masters, replica) == master_at(masters, replicas[0])
  }
}

pub spec fn master_at(masters: [List<Replica>], replica: Replica) -> Replica? {
  try (try masters.get(replica.shard)).get(replica.local)
}
