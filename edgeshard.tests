test "each shard numbers its nodes from 0, in the order that they arrive" {
  var sharder = Sharder<Text>.new(2, 10)
  expect sharder.add("a", "b") == Placement { shard: 0, edge: Edge { source: 0, target: 1 } }
  expect sharder.add("c", "d") == Placement { shard: 1, edge: Edge { source: 0, target: 1 } }
  expect sharder.add("e", "a") == Placement { shard: 0, edge: Edge { source: 2, target: 0 } }
  expect sharder.add("d", "d") == Placement { shard: 1, edge: Edge { source: 1, target: 1 } }
}

test "a hub is copied to its quiet neighbor's shard" {
  var sharder = Sharder<Text>.new(2, 10)
  for leaf in ["a", "b", "c"] { expect sharder.add("hub", leaf).shard == 0 }
  for (source, target) in [("w", "x"), ("x", "y"), ("y", "z"), ("z", "w")] {
    expect sharder.add(source, target).shard == 1
  }

  expect sharder.add("hub", "w") == Placement { shard: 1, edge: Edge { source: 4, target: 0 } }
}

test "an edge is refused once every shard is full, and leaves no trace" {
  var sharder = Sharder<Int>.new(2, 2)
  for shard in [0, 0, 1, 1] { expect sharder.add(1, 2).shard == shard }

  before = copy sharder
  expect sharder.add(3, 4) fails Full { shard_count: 2, capacity: 2 }
  expect sharder == before
}

expect "{Full { shard_count: 2, capacity: 5 }}" == "all 2 shards are at their capacity of 5 edges"
