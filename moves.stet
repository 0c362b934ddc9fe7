// Records where each edge went when a partition's edges were dealt out again.

// A position in one shard's edges.
pub data Place { shard: u32, position: Size }

// `new_places[shard][position]` is where the edge from that old place went, and `old_places` leads
// back from each new one. `moved_count` is the number of edges that changed shard.
pub type Moves {
  pub readonly new_places: List<List<Place>>,
  pub readonly old_places: List<List<Place>>,
  pub readonly moved_count: Size,
}

Moves is Equal

// Sends the edge at each old place to the shard `targets[shard][position]`. A new shard lists its
// edges by old shard, and then by old position.
pub fn from_targets(targets: [List<u32>]) -> Moves {
  var new_places = List<List<Place>>()
  var old_places = List.filled(targets.size, List<Place>())
  for shard, row in targets {
    var places = List<Place>()
    for position, target in row {
      places.push(Place { shard: target, position: old_places[target].size })
      old_places[target].push(Place { shard: u32(shard), position })
    }

    new_places.push(places)
  }

  var moved_count = 0
  for shard, places in new_places { moved_count += places.count(place => place.shard != shard) }
  Moves { new_places, old_places, moved_count }
}

// Takes a list for each old shard, with a value for each of its edges, such as a weight. Returns
// the same for the new shards.
pub fn Moves.carry<T: Copy + Owned>(self, values: [List<T>]) -> List<List<T>> {
  if values.map(row => row.size) != @new_places.map(row => row.size) {
    panic("each old shard needs a list with one value for each of its edges")
  }

  @old_places.map(places => places.map(place => values[place.shard][place.position]))
}
