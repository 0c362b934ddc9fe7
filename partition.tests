import ./tests/helpers/graphs { sharded }

test "rearranging with no moves gives the same partition" (edges: List<(u8, u8)>) {
  graph = sharded<Text>(3, edges.size.ceil_div(3), edges.map(((a, b)) => ("{a % 8}", "{b % 8}")))
  destinations = graph.shards.map(shard => shard.edges.map(_ => shard.index))
  expect graph.rearranged(moves.from_destinations(destinations)) == graph
}

test "rearranged shards number their nodes anew, but choose masters in the stream's order" {
  graph = sharded<Text>(2, 2, [("a", "b"), ("b", "a"), ("c", "d"), ("d", "c")])
  after = graph.rearranged(moves.from_destinations([[1, 0], [0, 1]]))
  expect after.shards.map(shard => shard.nodes) == [["b", "a", "c", "d"], ["a", "b", "d", "c"]]
  expect ["a", "b", "c", "d"].map(node => after.master_of(node)?.shard) == [0, 1, 0, 1]
}
