// The shape of a whole graph, without its shards, its directions or its nodes' names.
import ./footprint { Replica }
import ./shard { Shard }

// Edges are numbered by shard and then by position. Each is a link at both of its nodes, though a
// loop is just one. A node's links are those from `starts[node]` up to `starts[node + 1]`.
pub type Adjacency {
  pub readonly edge_count: Size,
  pub readonly starts: List<Size>,
  pub readonly links: List<Link>,
}

pub data Link { neighbor: u32, edge: Size }

// A connected part of the graph. `fringe` is one of its nodes with the fewest links.
pub data Component { edge_count: Size, fringe: u32 }

// `masters` names one copy of each node on each shard, which joins the copies and orders the nodes.
pub fn Adjacency.of<Node: Owned>(shards: [Shard<Node>], masters: [List<Replica>]) -> Adjacency {
  (node_count, numbers) = number_nodes(masters)

  var starts = List.filled(node_count + 1, Size(0))
  for_each_link(shards, numbers, (node, _) => { starts[Int(node) + 1] += 1 })
  for node in 0..node_count { starts[node + 1] += starts[node] }

  var links = List.filled(starts[node_count], Link { neighbor: 0, edge: 0 })
  var free = copy starts
  for_each_link(shards, numbers, (node, link) => {
    links[free[node]] = link
    free[node] += 1
  })

  // An edge's repeats are kept together, so that a shard takes them all before it copies more
  // nodes.
  for node in 0..node_count {
    links[starts[node]..starts[node + 1]].sort_by_int(link => link.neighbor)
  }

  Adjacency { edge_count: shards.sum(shard => shard.edges.size), starts, links }
}

// Numbers the nodes by where their masters are. Returns how many there are, and the number of each
// node on each shard.
fn number_nodes(masters: [List<Replica>]) -> (Size, List<List<u32>>) {
  var numbers = masters.map(row => List.filled(row.size, u32(0)))
  var count = 0
  for index, row in masters {
    for local, master in row {
      if master.shard != index { continue }
      numbers[index][local] = u32(count)
      count += 1
    }
  }

  (count, masters.map(row => row.map(master => numbers[master.shard][master.local])))
}

fn for_each_link<Node: Owned>(shards: [Shard<Node>], numbers: [List<u32>], visit: fn(u32, Link)) {
  var number = 0
  for index, shard in shards {
    for edge in shard.edges {
      source = numbers[index][edge.source]
      target = numbers[index][edge.target]
      visit(source, Link { neighbor: target, edge: number })
      if target != source { visit(target, Link { neighbor: source, edge: number }) }
      number += 1
    }
  }
}

pub fn Adjacency.node_count(self) -> Size { @starts.size - 1 }

pub fn Adjacency.link_count(self, node: Size) -> Size { @starts[node + 1] - @starts[node] }

pub fn Adjacency.components(self) -> List<Component> {
  var components = List<Component>()
  var is_seen = List.filled(@node_count(), false), pending = List<u32>()
  for first in 0..@node_count() {
    if is_seen[first] { continue }

    var component = Component { edge_count: 0, fringe: u32(first) }
    is_seen[first] = true
    pending.push(u32(first))
    while pending.pop() is some(node) {
      if @link_count(node) < @link_count(component.fringe) { component.fringe = node }
      for link in @links[@starts[node]..@starts[Int(node) + 1]] {
        neighbor = link.neighbor
        if neighbor >= node { component.edge_count += 1 }
        if is_seen[neighbor] { continue }
        is_seen[neighbor] = true
        pending.push(neighbor)
      }
    }

    components.push(component)
  }

  components
}
