// Records where each edge went when a partition's edges were dealt out again.

// A position in one shard's edges.
pub data Place { shard: u32, position: Size }

// `new_places[shard][position]` is where the edge from that old place went, and `old_places` leads
// back from each new one. `moved_count` is the number of edges that changed shard.
pub type Moves {
  pub readonly new_places: List<List<Place>>,
  pub readonly old_places: List<List<Place>>,
  pub readonly moved_count: Size,
}
  claim @new_places.size == @old_places.size
  // The old places and the new ones are paired one to one.
  claim leads_back(@new_places, @old_places) and leads_back(@old_places, @new_places)
  claim every places in @old_places { are_in_order(places) }
  claim @moved_count == count_moved(@new_places)

Moves is Equal

// Sends the edge at each old place to the shard `destinations[shard][position]`. A new shard lists
// its edges by old shard, and then by old position.
pub fn from_destinations(destinations: [List<u32>]) -> Moves {
  proved require destinations.size < 1 << 32
  claim destinations_of(result) == destinations

  var new_places = List<List<Place>>()
  var old_places = List.filled(destinations.size, List<Place>())
  for shard, row in destinations {
    // Each earlier old shard has its row, and each new shard has one from the start.
    invariant new_places.size == shard and old_places.size == destinations.size
    invariant every places in old_places { are_in_order(places) }

    var places = List<Place>()
    for position, destination in row {
      invariant old_places.size == destinations.size and follow(places, row[..position])

      // The places so far are paired, in both directions.
      invariant leads_back(new_places + [places], old_places)
      invariant leads_back(old_places, new_places + [places])

      places.push(Place { shard: destination, position: old_places[destination].size })
      old_places[destination].push(Place { shard: u32(shard), position })
    }

    new_places.push(places)
  }

  var moved_count = 0
  for shard, places in new_places {
    invariant moved_count == range_list(0, shard).sum(done => count_leaving(new_places, done))

    moved_count += places.count(place => place.shard != shard)
  }

  Moves { new_places, old_places, moved_count }
}

// Leaves every edge where it is, on shards that have these numbers of edges.
pub fn in_place(loads: [Size]) -> Moves {
  proved require loads.size < 1 << 32
  claim stays_put(result) and result.new_places.size == loads.size
  claim every shard, load in loads {
    result.new_places[shard].size == load and result.old_places[shard].size == load
  }

  places = List.filled_by(loads.size, shard => {
    List.filled_by(loads[shard], position => Place { shard: u32(shard), position })
  })

  Moves { new_places: places, old_places: places, moved_count: 0 }
}

// Takes a list for each old shard, with a value for each of its edges, such as a weight. Returns
// the same for the new shards.
pub fn Moves.carry<T: Copy + Owned>(self, values: [List<T>]) -> List<List<T>> {
  claim result.size == @old_places.size
  claim every shard, row in result { row.size == @old_places[shard].size }
  claim every shard, places in @new_places {
    every position, to in places {
      identical(result[to.shard][to.position], values[shard][position])
    }
  }

  if values.map(row => row.size) != @new_places.map(row => row.size) {
    panic("each old shard needs a list with one value for each of its edges")
  }

  @old_places.map(places => places.map(place => values[place.shard][place.position]))
}

// Each place in `there` is one in `back`, which names the place that led to it.
pub spec fn leads_back(there: [List<Place>], back: [List<Place>]) -> Bool {
  every shard, places in there {
    every position, to in places {
      to.shard < back.size
        and to.position < back[to.shard].size
        and back[to.shard][to.position].shard == shard
        and back[to.shard][to.position].position == position
    }
  }
}

pub spec fn stays_put(record: Moves) -> Bool {
  record.moved_count == 0 and every shard, places in record.new_places {
    every position, to in places { to.shard == shard and to.position == position }
  }
}

spec fn are_in_order(places: [Place]) -> Bool {
  every later, place in places {
    every earlier in 0..later {
      (places[earlier].shard, places[earlier].position) < (place.shard, place.position)
    }
  }
}

// The new shard of the edge at each old place.
pub spec fn destinations_of(record: Moves) -> [[u32]] {
  record.new_places.map(places => places.map(place => place.shard))
}

spec fn follow(places: [Place], destinations: [u32]) -> Bool {
  places.size == destinations.size
    and every position, place in places { place.shard == destinations[position] }
}

spec fn count_moved(new_places: [List<Place>]) -> Int {
  range_list(0, new_places.size).sum(shard => count_leaving(new_places, shard))
}

spec fn count_leaving(new_places: [List<Place>], shard: Int) -> Int {
  places = new_places.get(shard) else return 0
  places.count(place => place.shard != shard)
}
