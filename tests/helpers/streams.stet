// The streams that the benchmark and the tests share. A seed always gives the same one.
import random

// The degrees follow a power law with an exponent of about 2.2, and the edges are in random order.
// There's a node for every ten edges, and the lowest numbers are the hubs.
pub fn power_law(edge_count: Size, seed: u64) -> List<(Int, Int)> {
  var rng = random.new(seed)
  node_count = edge_count.ceil_div(10)
  List.filled_by(
    edge_count,
    _ => (draw_node(edit rng, node_count), draw_node(edit rng, node_count)),
  )
}

fn draw_node(edit rng: random.Rng, node_count: Int) -> Int {
  (rng.float().powi(6) * F64(node_count)).to_int() else panic("it's below node_count")
}

// One follower after another arrives with an edge from each hub.
pub fn followers_in_order(follower_count: Size, hub_count: Size = 4) -> List<(Int, Int)> {
  List.filled_by(hub_count * follower_count, at => (at % hub_count, hub_count + at / hub_count))
}

// The same edges, in random order.
pub fn followers(follower_count: Size, seed: u64) -> List<(Int, Int)> {
  shuffled(followers_in_order(follower_count), seed)
}

pub fn shuffled(take edges: List<(Int, Int)>, seed: u64) -> List<(Int, Int)> {
  var rng = random.new(seed)
  rng.shuffle(edit edges)
  edges
}

// 50,000 members are in groups of 100. Each of 480,000 edges starts at one, and ends at one of 50
// hubs 15% of the time, at any member 2% of the time, and otherwise in the same group.
pub fn groups(seed: u64) -> List<(Int, Int)> {
  var rng = random.new(seed)
  List.filled_by(480_000, _ => {
    member = rng.below(50_000)
    match rng.below(100) {
      0..=14 => (member, 50_000 + rng.below(50))
      15..=16 => (member, rng.below(50_000))
      else => (member, member / 100 * 100 + rng.below(100))
    }
  })
}

// Row by row, each point arrives with its edges to the points on its left and above it.
pub fn grid(width: Size, height: Size) -> List<(Int, Int)> {
  var edges = List<(Int, Int)>()
  for point in 0..width * height {
    if point % width > 0 { edges.push((point, point - 1)) }
    if point >= width { edges.push((point, point - width)) }
  }

  edges
}

// Each node in turn arrives with its edges to the `width` nodes before it, nearest first.
pub fn band(node_count: Size, width: Size) -> List<(Int, Int)> {
  var edges = List<(Int, Int)>()
  for node in 0..node_count {
    for back in 1..=min(node, width) { edges.push((node, node - back)) }
  }

  edges
}

// A path of stars in order. Each has `width` edges, and its last leads to the next one's center.
pub fn stars(edge_count: Size, width: Size) -> List<(Int, Int)> {
  List.filled_by(edge_count, at => (at / width * width, at + 1))
}

// A tree, level by level, whose nodes each have `width` children.
pub fn tree(edge_count: Size, width: Size) -> List<(Int, Int)> {
  List.filled_by(edge_count, at => (at / width, at + 1))
}

// Moves the first few edges to the end.
pub fn with_late(edges: [(Int, Int)], late_count: Size) -> List<(Int, Int)> {
  edges[late_count..] + edges[..late_count]
}

// Counts the mirrors that placing each edge on a random shard would make.
pub fn mirrors_at_random(edges: [(Int, Int)], shard_count: Int) -> Int {
  var rng = random.new(99)
  var nodes = Set<Int>(), replicas = Set<(Int, Int)>()
  for (source, target) in edges {
    shard = rng.below(shard_count)
    nodes.extend([source, target])
    replicas.extend([(source, shard), (target, shard)])
  }

  replicas.size - nodes.size
}
