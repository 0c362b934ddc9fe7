import ./tests/helpers/graphs { sharded }

test "each shard numbers its nodes from 0, in the order that they arrive" {
  var sharder = Sharder<Text>.new(2, 10)
  expect sharder.add("a", "b") == Placement { shard: 0, edge: Edge { source: 0, target: 1 } }
  expect sharder.add("c", "d") == Placement { shard: 1, edge: Edge { source: 0, target: 1 } }
  expect sharder.add("e", "a") == Placement { shard: 0, edge: Edge { source: 2, target: 0 } }
  expect sharder.add("d", "d") == Placement { shard: 1, edge: Edge { source: 1, target: 1 } }
}

test "a hub is copied to its quiet neighbor's shard" {
  var sharder = Sharder<Text>.new(2, 10)
  for leaf in ["a", "b", "c"] { expect sharder.add("hub", leaf).shard == 0 }
  for (source, target) in [("w", "x"), ("x", "y"), ("y", "z"), ("z", "w")] {
    expect sharder.add(source, target).shard == 1
  }

  expect sharder.add("hub", "w") == Placement { shard: 1, edge: Edge { source: 4, target: 0 } }
}

test "an edge is refused once every shard is full, and leaves no trace" {
  var sharder = Sharder<Int>.new(2, 2)
  for shard in [0, 0, 1, 1] { expect sharder.add(1, 2).shard == shard }

  before = copy sharder
  expect sharder.add(3, 4) fails Full { shard_count: 2, capacity: 2 }
  expect sharder == before
}

test "a refusal says how many shards there are, and their capacity" {
  var sharder = Sharder<Int>.new(3, 0)
  expect sharder.add(1, 2) fails Full { shard_count: 3, capacity: 0 }
}

expect "{Full { shard_count: 2, capacity: 5 }}" == "all 2 shards are at their capacity of 5 edges"

test "a copied node's master goes to the shard with the fewest, counting nodes that come later" {
  graph = sharded<Text>(2, 2, [("hub", "a"), ("hub", "b"), ("hub", "c")])
  expect graph.shards.map(shard => shard.nodes) == [["hub", "a", "b"], ["hub", "c"]]
  expect graph.replicas_of("hub")
    == [Replica { shard: 0, local: 0 }, Replica { shard: 1, local: 0 }]
  expect graph.master_of("hub") == Replica { shard: 1, local: 0 }
  expect graph.master_of("b") == Replica { shard: 0, local: 2 }
  expect graph.shards[1].is_master(0) and not graph.shards[0].is_master(0)
}

test "nodes that are on the same shards take turns" {
  graph = sharded<Text>(2, 1, [("a", "b"), ("b", "a")])
  expect graph.master_of("a") == Replica { shard: 0, local: 0 }
  expect graph.master_of("b") == Replica { shard: 1, local: 0 }
}

test "an empty stream gives empty shards" {
  graph = sharded<Text>(3, 0, [])
  expect graph.shards.size == 3 and graph.node_count() == 0
  expect graph.shards.all(shard => shard.nodes.is_empty() and shard.edges.is_empty())
  expect graph.master_of("a") is none and graph.replicas_of("a").is_empty()
}

test "the two ends of an exchange list the same nodes, each by its own numbers" {
  graph = sharded<Text>(2, 3, [("a", "b"), ("b", "c"), ("c", "d"), ("c", "a")])
  [first, second] = graph.shards else panic("there are two shards")
  expect first.nodes == ["a", "b", "c", "d"] and second.nodes == ["c", "a"]

  expect first.sends(:gather) == Map.of_pairs([(1, [0, 2])])
  expect second.receives(:gather) == Map.of_pairs([(0, [1, 0])])
  expect second.sends(:spread) == Map.of_pairs([(0, [1, 0])])
  expect first.receives(:spread) == Map.of_pairs([(1, [0, 2])])
  expect second.sends(:gather).is_empty() and first.sends(:spread).is_empty()
}

test "a capacity is an even share of the edges, plus the slack, rounded up" {
  expect capacity_for(1000, 4) == 250 and capacity_for(1001, 4) == 251
  expect capacity_for(1000, 4, slack_percent: 5) == 263
  expect capacity_for(0, 4, slack_percent: 5) == 0
  expect capacity_for(1 << 56, 1, slack_percent: 1 << 56) == 1 << 56
}

test "a path fills one shard after another, so only the capacity keeps them even" {
  path = List.filled_by(100, step => ("{step}", "{step + 1}"))
  tight = sharded<Text>(4, capacity_for(100, 4), path)
  expect tight.shards.map(shard => shard.edges.size) == [25, 25, 25, 25]
  expect tight.mirror_count() == 3

  loose = sharded<Text>(4, capacity_for(100, 4, slack_percent: 20), path)
  expect loose.shards.map(shard => shard.edges.size) == [30, 30, 30, 10]
}

test "with no max_lead, a shard gets as far ahead as its capacity allows" {
  var sharder = Sharder<Int>.new(3, 100_000)
  for step in 0..100_000 { expect sharder.add(step, step + 1).shard == 0 }
  expect sharder.add(100_000, 100_001).shard == 1
}
