// Deals a finished partition's edges out again.
part of partition

// Looks for a partition of the same edges with fewer mirrors. Returns that if it finds one, or else
// this one, with a record of where each edge went. No shard ends with more edges than the fullest
// has now, or fewer than the emptiest. Homes carry over, but don't steer any edge.
pub fn Partition.improve(self) -> (Partition<Node>, Moves) {
  spec after = result.0
  spec record = result.1

  // It's never worse.
  claim after.mirror_count() < @mirror_count()
    or (identical(after, self) and moves.stays_put(record))

  // It has the same nodes, and takes them in the same order to choose their masters.
  claim after.arrivals() == @arrivals()

  // Every home carries over, even one that doesn't apply in either partition.
  claim every node: Node { after.home_of(node) == @home_of(node) }

  // It's never less even.
  claim after.shards.size == @shards.size
  claim every shard in after.shards {
    (any emptier in @shards { emptier.edges.size <= shard.edges.size })
      and any fuller in @shards { shard.edges.size <= fuller.edges.size }
  }

  // The record has every old place and every new one, and each edge arrives as it left.
  claim has_every_place(record.new_places, @shards)
    and has_every_place(record.old_places, after.shards)
  claim every shard, places in record.new_places {
    every position, to in places {
      are_same_edge(@shards[shard], position, after.shards[to.shard], to.position)
    }
  }

  // Swapping the labels of two new shards wouldn't leave more edges where they were.
  claim no_swap_helps(moves.destinations_of(record))

  if @mirror_count() > 0 {
    bounds = @load_bounds()
    proposal = moves_for(@proposed_destinations(bounds))
    if not proposal.old_places.all(places => bounds.least <= places.size <= bounds.most) {
      panic("the new shards were grown within the bounds")
    }

    improved = @rearranged(proposal)
    if improved.mirror_count() < @mirror_count() { return (improved, proposal) }
  }

  (self, moves.in_place(@shards.map(shard => shard.edges.size)))
}

fn Partition.load_bounds(self) -> Bounds {
  claim any shard in @shards { shard.edges.size == result.least }
  claim any shard in @shards { shard.edges.size == result.most }

  loads = @shards.map(shard => shard.edges.size)
  Bounds {
    least: loads.min() else panic("there's a shard"),
    most: loads.max() else panic("there's a shard"),
  }
}

// Returns a new shard for each edge, laid out as the old shards' edges are.
fn Partition.proposed_destinations(self, bounds: Bounds) -> List<List<u32>> {
  claim result.size == @shards.size
  claim every index, row in result { row.size == @shards[index].edges.size }

  graph = Adjacency.of(@shards, @masters_without_homes())
  destinations = growth.grow_shards(graph, @shards.size, bounds)

  var rows = List<List<u32>>(), start = 0
  for shard in @shards {
    rows.push(copy destinations[start..start + shard.edges.size])
    start += shard.edges.size
  }

  rows
}

// Growing shards breaks its ties by the order of the masters, and a home mustn't move an edge. So
// it's given the masters that this partition would have if no home had been named.
fn Partition.masters_without_homes(self) -> List<List<Replica>> {
  if @homes.is_empty() { return @shards.map(shard => shard.masters) }

  choose_masters(@shards.map(shard => shard.nodes.size), @footprints, Map<Node, u32>())
}

// Returns the moves to these new shards, once those have been relabeled.
fn moves_for(destinations: [List<u32>]) -> Moves {
  proved require destinations.size < 1 << 32
  claim result.new_places.size == destinations.size
  claim every shard, places in result.new_places { places.size == destinations[shard].size }
  claim no_swap_helps(moves.destinations_of(result))

  moves.from_destinations(relabeling.relabeled(destinations))
}

// Builds the partition that has each edge at its new place.
fn Partition.rearranged(self, record: Moves) -> Partition<Node> {
  proved require record.old_places.size == @shards.size
  claim has_every_place(record.old_places, result.shards) and result.arrivals() == @arrivals()
  claim identical(result.homes, @homes)
  claim every index, shard in result.shards {
    @are_edges_at(record.old_places[index], shard.nodes, shard.edges)
  }

  // Masters are chosen in the order that nodes arrived in the stream, so that has to be kept.
  var directory = Directory<Node>.expecting(@shards.size, @footprints.keys())
  var edges = List<List<Edge>>()

  // Going by new shard adds each of a hub's copies at the end of its sorted list.
  for index, places in record.old_places {
    // The nodes keep their order.
    invariant directory.footprints.keys() == @arrivals()

    // The earlier shards are done, and the later ones are empty.
    invariant edges.size == index and directory.nodes.size == @shards.size
    invariant every later in index..@shards.size { directory.nodes[later].is_empty() }
    invariant every done, row in edges {
      is_compact(directory.nodes[done].size, row)
        and @are_edges_at(record.old_places[done], directory.nodes[done], row)
    }

    edges.push(@renumbered_edges(places, u32(index), edit directory))
  }

  build(directory, edges, @homes)
}

// Returns the edges at some old places, with the numbers that their nodes get on a new shard.
fn Partition.renumbered_edges(
  self,
  places: [Place],
  index: u32,
  edit directory: Directory<Node>,
) -> List<Edge> {
  proved require index < directory.nodes.size and directory.nodes[index].is_empty()
  proved require directory.footprints.keys() == @arrivals()
  claim directory.footprints.keys() == @arrivals()
  claim directory.nodes.size == (old directory).nodes.size
  claim every other, nodes in directory.nodes {
    other == index or nodes == (old directory).nodes[other]
  }

  claim is_compact(directory.nodes[index].size, result)
  claim @are_edges_at(places, directory.nodes[index], result)

  var edges = List<Edge>()
  for at, place in places {
    // The claims hold of the edges so far. Each user's release proves this for its own type of
    // node, so it isn't left to a search.
    invariant directory.footprints.keys() == @arrivals()

    // No shard is added.
    invariant directory.nodes.size == (old directory).nodes.size

    // No other shard changes.
    invariant every other, nodes in directory.nodes {
      other == index or nodes == (old directory).nodes[other]
    }

    // This shard has just those edges' nodes.
    invariant is_compact(directory.nodes[index].size, edges)
    invariant @are_edges_at(places[..at], directory.nodes[index], edges)

    shard = @shards[place.shard]
    edge = shard.edges[place.position]

    // Both ends have arrived already, so adding them keeps the order of the nodes.
    proof has_arrived(self, place.shard, edge.source)
    proof has_arrived(self, place.shard, edge.target)
    edges.push(Edge {
      source: directory.add_endpoint(shard.nodes[edge.source], index),
      target: directory.add_endpoint(shard.nodes[edge.target], index),
    })
  }

  edges
}

proof fn has_arrived<Node: Key + Copy + Owned>(graph: Partition<Node>, shard: Int, local: Int) {
  require 0 <= shard < graph.shards.size and 0 <= local < graph.shards[shard].nodes.size
  claim graph.arrivals().has(graph.shards[shard].nodes[local])
}

// Whether a local graph's edges are the ones at these old places, in order.
spec fn Partition.are_edges_at(self, places: [Place], nodes: [Node], edges: [Edge]) -> Bool {
  edges.size == places.size and every at, place in places {
    place.shard < @shards.size
      and ends_at(nodes, edges, at) is some(ends)
      and ends_at(@shards[place.shard].nodes, @shards[place.shard].edges, place.position) == ends
  }
}

spec fn are_same_edge<Node: Owned + Equal>(
  a: Shard<Node>,
  at_a: Int,
  b: Shard<Node>,
  at_b: Int,
) -> Bool {
  ends_at(a.nodes, a.edges, at_a) is some(ends) and ends_at(b.nodes, b.edges, at_b) == ends
}

// The source and the target of the edge at a position.
spec fn ends_at<Node: Exact>(nodes: [Node], edges: [Edge], position: Int) -> (Node, Node)? {
  edge = try edges.get(position)
  (try nodes.get(edge.source), try nodes.get(edge.target))
}

spec fn has_every_place<Node: Owned>(places: [List<Place>], shards: [Shard<Node>]) -> Bool {
  places.size == shards.size
    and every index, shard in shards { places[index].size == shard.edges.size }
}
