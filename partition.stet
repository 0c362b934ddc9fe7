// The finished shards of a graph. improving.stet, which is part of this module, deals them again.
part improving

import ./adjacency { Adjacency }
import ./directory { Directory, is_copy_of }
import ./exchange { correspond, list_masters, list_mirrors, are_mirror_lists }
import ./footprint { Footprint, Replica }
import ./growth
import ./masters { agree, are_spread, choose_masters, master_at, masters_are_copies, with_homes }
import ./moves { Moves, Place }
import ./packing { Bounds }
import ./relabeling { no_swap_helps }
import ./shard { Edge, Shard, has_edge_at, is_compact, lists_match }

pub type Partition<Node: Key + Copy + Owned> {
  pub readonly shards: List<Shard<Node>>,
  footprints: Map<Node, Footprint>,
  homes: Map<Node, u32>,
}
  claim @shards.size < 1 << 32
  claim every index, shard in @shards {
    shard.index == index and shard.masters.size == shard.nodes.size
  }
  // A shard has just the nodes that its edges touch, once each.
  claim every shard in @shards { is_compact(shard.nodes.size, shard.edges) }
  claim every shard in @shards {
    every later, node in shard.nodes {
      every earlier in 0..later { shard.nodes[earlier] != node }
    }
  }
  // Each copy of a node names a copy of that node as its master, and they all name the same one.
  claim every shard in @shards {
    every local, node in shard.nodes { @node_at(shard.masters[local]) == node }
  }
  claim every _, footprint in @footprints { agree(footprint.replicas, @masters()) }
  // A copy that's at its node's home is the master.
  claim every node, footprint in @footprints {
    every replica in footprint.replicas {
      if @home_of(node) == replica.shard { master_at(@masters(), replica) == replica }
    }
  }
  // Each master that wasn't fixed went to the shard that had the fewest, of those with a copy.
  claim are_spread(with_homes(@footprints, @homes), @masters())
  // What one shard sends is what the other receives, in order, and no shard waits in vain.
  claim every sender in @shards {
    every receiver in @shards { lists_match(sender, receiver, :gather) }
  }
  claim every sender in @shards {
    every receiver in @shards { lists_match(sender, receiver, :spread) }
  }
  claim every shard in @shards {
    (every peer, _ in shard.mirror_lists { peer < @shards.size })
      and every peer, _ in shard.master_lists { peer < @shards.size }
  }
  // A gather sends every mirror's value once, to its master's shard, and sends nothing else.
  claim every shard in @shards {
    are_mirror_lists(shard.sends(:gather), shard.index, shard.masters)
  }
  // A spread brings every mirror one value, from there.
  claim every shard in @shards {
    are_mirror_lists(shard.receives(:spread), shard.index, shard.masters)
  }
  // The footprints list every copy of a node, and nothing else.
  claim every node, footprint in @footprints {
    every replica in footprint.replicas { @node_at(replica) == node }
  }
  claim every index, shard in @shards {
    every local, node in shard.nodes {
      @footprints.get(node) is some(footprint) and footprint.has_replica(index, local)
    }
  }

pub fn build<Node: Key + Copy + Owned>(
  take directory: Directory<Node>,
  take edges: List<List<Edge>>,
  take homes: Map<Node, u32>,
) -> Partition<Node> {
  proved require edges.size == directory.nodes.size
  proved require every index, nodes in directory.nodes { is_compact(nodes.size, edges[index]) }
  claim result.shards.size == old edges.size
  claim result.arrivals() == (old directory).footprints.keys()
  claim identical(result.homes, old homes)
  claim every index, shard in result.shards {
    shard.nodes == (old directory).nodes[index] and shard.edges == (old edges)[index]
  }

  var masters =
    choose_masters(directory.nodes.map(nodes => nodes.size), directory.footprints, homes)
  proof masters_are_copies(directory, homes, masters)
  var mirror_lists = List.filled_by(masters.size, index => list_mirrors(u32(index), masters[index]))
  var master_lists = list_masters(mirror_lists, masters)

  var shards = List<Shard<Node>>()
  spec all_nodes = directory.nodes
  spec all_masters = masters
  spec all_mirror_lists = mirror_lists
  spec all_master_lists = master_lists
  (node_lists, footprints) = directory.into_parts()
  for index, nodes in take node_lists {
    invariant shards.size == index
      and edges.size == all_nodes.size
      and masters.size == all_nodes.size
      and mirror_lists.size == all_nodes.size
      and master_lists.size == all_nodes.size
    invariant every later in index..all_nodes.size {
      edges[later] == (old edges)[later]
        and masters[later] == all_masters[later]
        and identical(mirror_lists[later], all_mirror_lists[later])
        and identical(master_lists[later], all_master_lists[later])
    }

    invariant every at, shard in shards {
      shard.index == at
        and shard.nodes == all_nodes[at]
        and shard.edges == (old edges)[at]
        and shard.masters == all_masters[at]
        and identical(shard.mirror_lists, all_mirror_lists[at])
        and identical(shard.master_lists, all_master_lists[at])
    }

    shards.push(Shard {
      index: u32(index),
      nodes,
      edges: replace(edit edges[index], []),
      masters: replace(edit masters[index], []),
      mirror_lists: replace(edit mirror_lists[index], Map()),
      master_lists: replace(edit master_lists[index], Map()),
    })
  }

  // The directory's copies are the shards', so no shard has a node twice.
  prove every node, footprint in footprints {
    every replica in footprint.replicas { is_copy_of(all_nodes, replica, node) }
  }

  prove every shard in shards {
    every later, node in shard.nodes {
      every earlier in 0..later { shard.nodes[earlier] != node }
    }
  }

  prove every sender in shards {
    every receiver in shards {
      lists_match(sender, receiver, :gather) and lists_match(receiver, sender, :spread)
    }
  } by {
    translated_lists_match(sender, receiver)
  }

  prove shards.map(shard => shard.masters) == all_masters
  Partition { shards, footprints, homes }
}

pub fn Partition.node_count(self) -> Size { @footprints.size }

// Counts the copies of nodes beyond their masters. A gather or a spread sends one value for each.
pub fn Partition.mirror_count(self) -> Size {
  @shards.sum(shard => shard.nodes.size) - @node_count()
}

// Returns every copy of a node, in order of their shards. A node that's on no edge has none.
pub fn Partition.replicas_of(self, node: Node) -> [Replica] {
  claim every replica: Replica { result.has(replica) == (@node_at(replica) == node) }

  footprint = @footprints.get(node) else return []
  footprint.replicas
}

// Returns none for a node that's on no edge.
pub fn Partition.master_of(self, node: Node) -> Replica? {
  claim never panics
  claim (result is not none) == any shard in @shards { shard.nodes.has(node) }

  // The master is a copy of the node, on a shard that holds one of its edges.
  claim if result is some(master) {
    @node_at(master) == node and has_edge_at(@shards[master.shard].edges, master.local)
  }

  // It's at the node's home, whenever the node is on that shard.
  claim every shard in @shards {
    if @home_of(node) == shard.index and shard.nodes.has(node) { result?.shard == shard.index }
  }

  // Every copy knows where it is, and it's the only one that takes itself for the master.
  claim every shard in @shards {
    every local in 0..shard.nodes.size {
      if shard.nodes[local] == node {
        result is some(master)
          and shard.masters[local] == master
          and shard.is_master(local) == (master.shard == shard.index and master.local == local)
      }
    }
  }

  replica = try @replicas_of(node).first()

  // Any copy can answer, since they all name the same master.
  prove every other in @footprints[node].replicas {
    master_at(@masters(), other) == master_at(@masters(), replica)
  }

  prove every shard in @shards {
    every local in 0..shard.nodes.size {
      if shard.nodes[local] == node { shard.masters[local] == master_at(@masters(), replica) }
    }
  }

  // A shard that has the node has one of its copies, which is the master if it's at home.
  prove every shard in @shards {
    if shard.nodes.has(node) { @footprints[node].is_on(shard.index) }
  }

  prove every other in @footprints[node].replicas {
    if @home_of(node) == other.shard { master_at(@masters(), replica) == other }
  }

  @shards[replica.shard].masters[replica.local]
}

// The nodes, in the order that their masters are chosen.
pub spec fn Partition.arrivals(self) -> [Node] { @footprints.keys() }

pub spec fn Partition.home_of(self, node: Node) -> u32? { @homes.get(node) }

pub spec fn Partition.node_at(self, replica: Replica) -> Node? {
  try (try @shards.get(replica.shard)).nodes.get(replica.local)
}

spec fn Partition.masters(self) -> [List<Replica>] { @shards.map(shard => shard.masters) }

// Lists that were translated through the masters' local numbers name the same nodes.
proof fn translated_lists_match<Node: Key + Copy + Owned>(
  mirroring: Shard<Node>,
  owning: Shard<Node>,
) {
  require mirroring.masters.size == mirroring.nodes.size
  require are_mirror_lists(mirroring.mirror_lists, mirroring.index, mirroring.masters)
  require correspond(
    mirroring.mirror_lists, owning.index, owning.master_lists, mirroring.index, mirroring.masters,
  )
  require every local, master in mirroring.masters {
    if master.shard == owning.index { owning.nodes.get(master.local) == mirroring.nodes[local] }
  }

  claim lists_match(mirroring, owning, :gather) and lists_match(owning, mirroring, :spread)
}
