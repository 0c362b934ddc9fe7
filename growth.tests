import ./tests/helpers/drawn { Few, Name, as_edges }
import ./tests/helpers/graphs { sharded }

// On one shard, the edges keep their positions as their numbers.
fn graph_of(edges: [(Int, Int)]) -> Adjacency {
  shards = sharded(1, edges.size, edges).shards
  Adjacency.of(shards, shards.map(shard => shard.masters))
}

test "a path is cut into runs, starting from an end" {
  path = graph_of([(3, 4), (1, 2), (5, 6), (2, 3), (6, 7), (4, 5)])
  expect grow_shards(path, 3, Bounds { least: 2, most: 2 }) == [1, 0, 2, 0, 2, 1]
}

test "two triangles are parted at the edge between them" {
  graph = graph_of([(1, 2), (4, 5), (3, 4), (2, 3), (5, 6), (3, 1), (6, 4)])
  expect grow_shards(graph, 2, Bounds { least: 3, most: 4 }) == [0, 1, 0, 0, 1, 0, 1]
}

test "every edge gets a shard, within the bounds" (
  count: Few,
  spare: Name,
  edges: List<(Name, Name)>,
) {
  bounds = Bounds {
    least: max(edges.size / count - spare, 0),
    most: edges.size.ceil_div(count) + spare,
  }

  graph = graph_of(as_edges(edges))
  destinations = grow_shards(graph, count, bounds)
  expect destinations.size == edges.size and destinations.all(destination => destination < count)
  for shard in 0..count {
    expect bounds.least <= destinations.count(destination => destination == shard) <= bounds.most
  }
}

test "the edges that a hub's search misses still get a shard" {
  // Three hubs have repeated edges and loops, far more than a search on a shard of 5 may look at.
  graph = graph_of(List.filled_by(3000, at => (at % 3, at / 1000)))
  destinations = grow_shards(graph, 600, Bounds { least: 5, most: 5 })
  expect destinations.sorted() == List.filled_by(3000, at => u32(at / 5))
}
