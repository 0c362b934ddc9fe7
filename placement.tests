import ./footprint { Replica }

fn node(degree: Size, shards: [u32]) -> Footprint {
  require every at in 1..shards.size { shards[at - 1] < shards[at] }

  var footprint = Footprint.new()
  footprint.degree = degree
  for shard in shards { footprint.add_replica(Replica { shard, local: 0 }) }
  footprint
}

// Checks the choice in both directions, on shards that have these loads and are full at 9.
fn chooses(expected: u32, counts: [Size], first: Footprint, second: Footprint) -> Bool {
  var loads = Loads.new(counts.size, 9)
  for shard, count in counts {
    for _ in 0..count { loads.add_edge(u32(shard)) }
  }

  choose_shard(loads, first, second) == expected and choose_shard(loads, second, first) == expected
}

test "an edge between new nodes goes to the emptiest shard" {
  expect chooses(1, [4, 2, 2], node(0, []), node(0, []))
}

test "a new node joins its neighbor's emptiest shard" {
  expect chooses(2, [0, 5, 3], node(0, []), node(6, [1, 2]))
}

test "a shard with both endpoints beats any emptier one" {
  expect chooses(2, [0, 1, 8, 2], node(2, [1, 2]), node(5, [0, 2, 3]))
}

test "the better-connected endpoint is the one that's copied" {
  expect chooses(1, [3, 8, 0], node(1, [1]), node(3, [0]))
}

test "equally connected endpoints meet on the emptier shard" {
  expect chooses(1, [5, 4, 0], node(2, [0]), node(2, [1]))
}

test "a full shard is passed over" {
  expect chooses(1, [9, 7, 3, 0], node(2, [0, 1]), node(5, [0, 2]))
  expect chooses(2, [9, 0, 3], node(1, [0]), node(5, [0, 2]))
  expect chooses(2, [9, 9, 8], node(1, [0]), node(5, [1]))
}
