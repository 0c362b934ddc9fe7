// Grows each new shard as one piece of the graph. This follows neighbor expansion (Zhang and
// others, 2017), but takes a node's edges one at a time, so that a hub doesn't bring in all its
// neighbors.
import ./adjacency { Adjacency, Link }
import ./packing { Bounds }

// There are fewer than 2^32 shards, so none has this number.
const no_shard = u32.max_value()

// A node that joins a shard searches its links for edges to the nodes that are there. Hubs join
// many shards, so whole searches could take time in the square of their edges. Instead a shard has
// a budget of links for each of its edges, and one search may use a share of what's left, plus a
// few. An edge that's missed is taken later, by this shard or another.
const links_per_edge = 512
const budget_shares = 32
const free_links = 64

// Returns the shard of each edge, and gives every shard a number of edges that's within the bounds.
pub fn grow_shards(graph: Adjacency, shard_count: Size, bounds: Bounds) -> List<u32> {
  components = graph.components()
  plan = packing.plan(components.map(component => component.edge_count), shard_count, bounds)

  var grower = Grower.new(graph, plan.order.reversed().map(index => components[index].fringe))
  for shard, load in plan.loads { grower.grow(graph, u32(shard), load) }
  take grower.destinations
}

// None of a node's links before `next_link` is left. `rank` is its position in `Grower.members`.
type Progress { edges_left: Size, next_link: Size, rank: u32 = 0 }

// A member of the growing shard, as it was when it was queued.
type Candidate { edges_left: Size, rank: u32 }

type Grower {
  destinations: List<u32>,
  nodes: List<Progress>,
  latest_shards: List<u32>,
  // A stack of nodes to start from. Each piece of the graph that's left has one.
  seeds: List<u32>,

  // The rest are about the shard that's growing.
  shard: u32 = 0,
  room: Size = 0,
  budget: Int = 0,
  members: List<u32> = [],
  frontier: Heap<Candidate> = Heap(),
}

fn Grower.new(graph: Adjacency, take seeds: List<u32>) -> Grower {
  Grower {
    destinations: List.filled(graph.edge_count, no_shard),
    nodes: List.filled_by(graph.node_count(), node => Progress {
      edges_left: graph.link_count(node),
      next_link: graph.starts[node],
    }),
    latest_shards: List.filled(graph.node_count(), no_shard),
    seeds,
  }
}

// A member that has edges left at the end will be copied, so this always works on the one that's
// closest to having none.
fn Grower.grow(edit self, graph: Adjacency, shard: u32, load: Size) {
  @shard = shard
  @room = load
  @budget = links_per_edge * load
  @members.clear()
  @frontier.clear()

  while @room > 0 {
    if @nearest_to_done() is some(node) { @expand(graph, node) } else { @join(graph, @next_seed()) }
  }

  // The next shard starts where this one stopped, so that what's left isn't broken up further.
  var unfinished = @members.filter(node => @nodes[node].edges_left > 0)
  unfinished.sort_by_int(node => -@nodes[node].edges_left)
  @seeds.append(unfinished)
}

// A node is queued again whenever it loses an edge. Its older entries come after the newest, and
// are dropped once it's done.
fn Grower.nearest_to_done(edit self) -> u32? {
  loop {
    node = @members[(try @frontier.peek()).rank]
    if @nodes[node].edges_left > 0 { return node }
    @frontier.pop(is_nearer)
  }
}

// A tie goes to the node that joined first, which keeps a piece of a mesh round.
fn is_nearer(a: Candidate, b: Candidate) -> Bool { (a.edges_left, a.rank) < (b.edges_left, b.rank) }

fn Grower.next_seed(edit self) -> u32 {
  loop {
    node = @seeds.pop() else panic("the edges that are left can be reached from a seed")
    if @nodes[node].edges_left > 0 { return node }
  }
}

// Takes one more of a member's edges.
fn Grower.expand(edit self, graph: Adjacency, node: u32) {
  var at = @nodes[node].next_link
  while @destinations[graph.links[at].edge] != no_shard { at += 1 }
  @nodes[node].next_link = at + 1

  Link { neighbor, edge } = graph.links[at]
  @take_edge(edge, node, neighbor)
  @enqueue(node)
  if @latest_shards[neighbor] == @shard { @enqueue(neighbor) } else { @join(graph, neighbor) }
}

// Makes a node a member, and takes its edges to the others, since those need no more copies.
fn Grower.join(edit self, graph: Adjacency, node: u32) {
  @latest_shards[node] = @shard
  @nodes[node].rank = u32(@members.size)
  @members.push(node)

  first = @nodes[node].next_link
  end = min(graph.starts[Int(node) + 1], first + @budget / budget_shares + free_links)
  @budget = max(@budget - (end - first), 0)
  for link in graph.links[first..end] {
    Link { neighbor, edge } = link
    if @latest_shards[neighbor] != @shard or @destinations[edge] != no_shard { continue }
    if @room == 0 { break }
    @take_edge(edge, node, neighbor)
    @enqueue(neighbor)
  }

  @enqueue(node)
}

fn Grower.take_edge(edit self, edge: Size, node: u32, neighbor: u32) {
  @destinations[edge] = @shard
  @room -= 1
  @nodes[node].edges_left -= 1
  if neighbor != node { @nodes[neighbor].edges_left -= 1 }
}

fn Grower.enqueue(edit self, node: u32) {
  Progress { edges_left, rank, .. } = @nodes[node]
  if edges_left > 0 { @frontier.push(Candidate { edges_left, rank }, is_nearer) }
}
