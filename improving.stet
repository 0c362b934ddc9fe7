// Deals a finished partition's edges out again.
part of partition

// Returns a partition of the same edges with fewer mirrors, and a record of where each edge went.
// If it finds none, it returns this one, and no edge has moved. No shard ends with more edges than
// the fullest has now, or fewer than the emptiest.
pub fn Partition.improve(self) -> (Partition<Node>, Moves) {
  if @mirror_count() > 0 {
    bounds = @load_bounds()
    record = moves.from_targets(numbering.renumbered(@proposed_targets(bounds)))
    if not record.old_places.all(places => bounds.least <= places.size <= bounds.most) {
      panic("the new shards were grown within the bounds")
    }

    improved = @rearranged(record)
    if improved.mirror_count() < @mirror_count() { return (improved, record) }
  }

  (self, moves.from_targets(@shards.map(shard => List.filled(shard.edges.size, shard.index))))
}

fn Partition.load_bounds(self) -> Bounds {
  loads = @shards.map(shard => shard.edges.size)
  Bounds {
    least: loads.min() else panic("there's a shard"),
    most: loads.max() else panic("there's a shard"),
  }
}

// Returns a new shard for each edge, laid out as the old shards' edges are.
fn Partition.proposed_targets(self, bounds: Bounds) -> List<List<u32>> {
  targets = growth.grow_shards(Adjacency.of(@shards), @shards.size, bounds)

  var rows = List<List<u32>>(), start = 0
  for shard in @shards {
    rows.push(copy targets[start..start + shard.edges.size])
    start += shard.edges.size
  }

  rows
}

// Builds the partition that has each edge at its new place.
fn Partition.rearranged(self, record: Moves) -> Partition<Node> {
  // Masters are chosen in the order that nodes arrived in the stream, so that has to be kept.
  var directory = Directory<Node>.expecting(@shards.size, @footprints.keys())
  var edges = List<List<Edge>>()

  // Going by new shard adds each of a hub's copies at the end of its sorted list.
  for index, places in record.old_places {
    edges.push(@renumbered_edges(places, u32(index), edit directory))
  }

  build(directory, edges)
}

// Returns the edges at some old places, with the numbers that their nodes get on a new shard.
fn Partition.renumbered_edges(
  self,
  places: [Place],
  index: u32,
  edit directory: Directory<Node>,
) -> List<Edge> {
  var edges = List<Edge>()
  for place in places {
    shard = @shards[place.shard]
    edge = shard.edges[place.position]
    edges.push(Edge {
      source: directory.add_endpoint(shard.nodes[edge.source], index),
      target: directory.add_endpoint(shard.nodes[edge.target], index),
    })
  }

  edges
}
