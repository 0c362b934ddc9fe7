// The streams that the benchmark and the tests share. A seed always gives the same one.
import random

// The degrees follow a power law with an exponent of about 2.2, and the edges are in random order.
// There's a node for every ten edges, and the lowest numbers are the hubs.
pub fn power_law(edge_count: Size, seed: u64) -> List<(Int, Int)> {
  var rng = random.new(seed)
  node_count = edge_count.ceil_div(10)
  List.filled_by(
    edge_count,
    _ => (draw_node(edit rng, node_count), draw_node(edit rng, node_count)),
  )
}

fn draw_node(edit rng: random.Rng, node_count: Int) -> Int {
  (rng.float().powi(6) * F64(node_count)).to_int() else panic("it's below node_count")
}

// One follower after another arrives with an edge from each of 4 hubs.
pub fn followers_in_order(follower_count: Size) -> List<(Int, Int)> {
  List.filled_by(4 * follower_count, at => (at % 4, 4 + at / 4))
}

// The same edges, in random order.
pub fn followers(follower_count: Size, seed: u64) -> List<(Int, Int)> {
  var rng = random.new(seed)
  var edges = followers_in_order(follower_count)
  rng.shuffle(edit edges)
  edges
}

// Row by row, each point arrives with its edges to the points on its left and above it.
pub fn grid(width: Size, height: Size) -> List<(Int, Int)> {
  var edges = List<(Int, Int)>()
  for point in 0..width * height {
    if point % width > 0 { edges.push((point, point - 1)) }
    if point >= width { edges.push((point, point - width)) }
  }

  edges
}

// Counts the mirrors that placing each edge on a random shard would make.
pub fn mirrors_at_random(edges: [(Int, Int)], shard_count: Int) -> Int {
  var rng = random.new(99)
  var nodes = Set<Int>(), replicas = Set<(Int, Int)>()
  for (source, target) in edges {
    shard = rng.below(shard_count)
    nodes.extend([source, target])
    replicas.extend([(source, shard), (target, shard)])
  }

  replicas.size - nodes.size
}
