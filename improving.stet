// Deals a finished partition's edges out again.
part of partition

// Builds the partition that has each edge at its new place.
fn Partition.rearranged(self, record: Moves) -> Partition<Node> {
  // Masters are chosen in the order that nodes arrived in the stream, so that has to be kept.
  var directory = Directory<Node>.expecting(@shards.size, @footprints.keys())
  var edges = List<List<Edge>>()

  // Going by new shard adds each of a hub's copies at the end of its sorted list.
  for index, places in record.old_places {
    edges.push(@renumbered_edges(places, u32(index), edit directory))
  }

  build(directory, edges)
}

// Returns the edges at some old places, with the numbers that their nodes get on a new shard.
fn Partition.renumbered_edges(
  self,
  places: [Place],
  index: u32,
  edit directory: Directory<Node>,
) -> List<Edge> {
  var edges = List<Edge>()
  for place in places {
    shard = @shards[place.shard]
    edge = shard.edges[place.position]
    edges.push(Edge {
      source: directory.add_endpoint(shard.nodes[edge.source], index),
      target: directory.add_endpoint(shard.nodes[edge.target], index),
    })
  }

  edges
}
