// Small partitions with homes, whose masters are known exactly.
import edgeshard { Replica, Sharder }
import sim
import tasks
import ./helpers/notation { edges_of, from_steps, masters_of, nodes_of }

test "a master is at home, whenever that was named" {
  expect masters_of(from_steps(2, 2, "h-a h-b h-c c-d"), "h") == [0]

  graph =
    from_steps(2, 2, each("h@1 h-a h-b h-c c-d", "h-a h-b h@1 h-c c-d", "h-a h-b h-c c-d h@1"))
  expect nodes_of(graph) == ["h a b", "h c d"]
  expect graph.master_of("h") == Replica { shard: 1, local: 0 }
  expect graph.shards[0].sends(:gather) == Map.of_pairs([(1, [0])])
  expect graph.shards[1].receives(:gather) == Map.of_pairs([(0, [0])])
}

test "the last home counts" {
  expect from_steps(2, 2, "h@1 h@0 h-a h-b h-c c-d").shards
    == from_steps(2, 2, "h-a h-b h-c c-d").shards
}

test "a node that's only at its home is counted once" {
  expect from_steps(2, 2, "a@0 h-a h-b h-c c-d").shards
    == from_steps(2, 2, "h-a h-b h-c c-d").shards
}

test "a master at home is counted before those of nodes that arrived earlier" {
  expect masters_of(from_steps(2, 1, "a-b a-b"), "a b") == [0, 1]
  expect masters_of(from_steps(2, 1, "a-b a-b b@0"), "a b") == [1, 0]
}

test "homes can put every master on one shard" {
  graph = from_steps(2, 1, "a-b a-b a@1 b@1")
  expect masters_of(graph, "a b") == [1, 1]
  expect graph.shards[0].sends(:gather) == Map.of_pairs([(1, [0, 1])])
  expect graph.shards[1].sends(:gather).is_empty()
}

test "a home that has none of its node's edges changes nothing" {
  graph = from_steps(2, 2, "a@1 h-a h-b h-c c-d")
  expect graph.master_of("a") == Replica { shard: 0, local: 1 }
  expect graph.shards == from_steps(2, 2, "h-a h-b h-c c-d").shards
}

test "a home doesn't add a node that's on no edge" {
  graph = from_steps(2, 1, "z@0 a-b a-b")
  expect graph.node_count() == 2 and graph.mirror_count() == 2
  expect graph.master_of("z") is none and graph.replicas_of("z").is_empty()
  expect graph.shards == from_steps(2, 1, "a-b a-b").shards
}

test "a home works with a lead" {
  star = "h-a h-b h-c h-d"
  plain = from_steps(3, 100, star, max_lead: 1)
  expect edges_of(plain) == ["h-a h-d", "h-b", "h-c"] and masters_of(plain, "h") == [1]

  graph = from_steps(3, 100, "{star} h@2", max_lead: 1)
  expect edges_of(graph) == edges_of(plain) and masters_of(graph, "h") == [2]
  expect graph.shards[2].receives(:gather) == Map.of_pairs([(0, [0]), (1, [0])])

  (after, moves) = graph.improve()
  expect after == graph and moves.moved_count == 0
}

test "naming a shard that doesn't exist panics at once" {
  sim.allow_panics(1)
  shard = each(2, -1, 1 << 32)
  expect tasks.isolated(() => {
    var sharder = Sharder<Text>.new(2, 2)
    sharder.set_home("h", shard)
  }) fails tasks.StopReport { reason: :panic, .. }
}

const path = "1-2 6-7 4-5 2-3 5-6 3-4"

test "a home carries over to an improved partition" {
  graph = from_steps(2, 3, "{path} 4@1")
  expect graph.master_of("4") == Replica { shard: 1, local: 4 }
  expect masters_of(graph, "5 3") == [0, 0]

  (better, moves) = graph.improve()
  expect nodes_of(better) == ["1 2 3 4", "4 5 6 7"]
  expect moves == from_steps(2, 3, path).improve().1
  expect better.master_of("4") == Replica { shard: 1, local: 0 }
  expect better.shards[0].sends(:gather) == Map.of_pairs([(1, [3])])

  (again, more_moves) = better.improve()
  expect again == better and more_moves.moved_count == 0
}

test "a master leaves home if improving takes the node's last edge from there" {
  graph = from_steps(2, 3, "{path} 3@1")
  expect masters_of(graph, "3") == [1]

  (better, _) = graph.improve()
  expect better.master_of("3") == Replica { shard: 0, local: 2 }
  expect better.shards == from_steps(2, 3, path).improve().0.shards
}

test "a home that had none of the node's edges applies once improving brings one" {
  stream = "3-4 5-6 4-5 2-3 6-7 1-2"
  expect masters_of(from_steps(2, 3, stream).improve().0, "4") == [0]

  graph = from_steps(2, 3, "{stream} 4@1")
  expect graph.replicas_of("4") == [Replica { shard: 0, local: 1 }]
  expect masters_of(graph, "4") == [0] and masters_of(graph.improve().0, "4") == [1]
}
