import ./tests/helpers/graphs { sharded }

// The first shard gets four edges, and has the masters of a, b and c.
fn sample() -> Adjacency {
  edges: List<(Text, Text)> = [
    ("a", "b"),
    ("b", "a"),
    ("a", "a"),
    ("b", "c"),
    ("b", "d"),
    ("e", "e"),
  ]
  shards = sharded(2, 4, edges).shards
  Adjacency.of(shards, shards.map(shard => shard.masters))
}

test "a node's copies are joined, a repeat is a link of its own, and a loop is one link" {
  graph = sample()
  expect graph.edge_count == 6 and graph.node_count() == 5
  expect graph.starts == [0, 3, 7, 8, 9, 10]
  expect graph.links.map(link => link.neighbor) == [0, 1, 1, 0, 0, 2, 3, 1, 1, 4]
  expect graph.links.map(link => link.edge) == [2, 0, 1, 0, 1, 3, 4, 3, 4, 5]
}

test "a component counts each of its edges once, and names a node with the fewest" {
  expect sample().components()
    == [Component { edge_count: 5, fringe: 3 }, Component { edge_count: 1, fringe: 4 }]
}
