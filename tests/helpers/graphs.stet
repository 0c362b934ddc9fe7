// Builds a partition from a list of edges, and reads the edges back. This isn't a .tests file, so
// that the programs of the large tests can use it too.
import edgeshard { Lead, Partition, Placement, Shard, ShardCount, Sharder, capacity_for }

pub const no_lead: Lead = Int.max_value()

// Names the homes in order, and then adds the edges. Returns the finished partition, and what `add`
// returned for each edge.
pub fn streamed<Node: Key + Copy + Owned>(
  shard_count: ShardCount,
  capacity: Size,
  edges: [(Node, Node)],
  max_lead: Lead = no_lead,
  homes: [(Node, Int)] = [],
) -> (Partition<Node>, List<Placement>) {
  var sharder = Sharder<Node>.new(shard_count, capacity, max_lead)
  for (node, shard) in homes { sharder.set_home(node, shard) }

  var placements = List<Placement>()
  for (source, target) in edges { placements.push(sharder.add(source, target)) }
  (sharder.finish(), placements)
}

pub fn sharded<Node: Key + Copy + Owned>(
  shard_count: ShardCount,
  capacity: Size,
  edges: [(Node, Node)],
  max_lead: Lead = no_lead,
  homes: [(Node, Int)] = [],
) -> Partition<Node> {
  streamed<Node>(shard_count, capacity, edges, max_lead, homes).0
}

// The capacity is the one that `capacity_for` gives these edges.
pub fn sharded_to_fit<Node: Key + Copy + Owned>(
  shard_count: ShardCount,
  edges: [(Node, Node)],
  slack_percent: Size = 0,
  max_lead: Lead = no_lead,
  homes: [(Node, Int)] = [],
) -> Partition<Node> {
  capacity = capacity_for(edges.size, shard_count, slack_percent)
  sharded<Node>(shard_count, capacity, edges, max_lead, homes)
}

// Lists the edges that each shard was reported to have taken, in order.
pub fn edges_as_placed<Node: Copy + Owned>(
  shard_count: ShardCount,
  edges: [(Node, Node)],
  placements: [Placement],
) -> List<List<(Node, Node)>> {
  var placed = List.filled(shard_count, List<(Node, Node)>())
  for at, edge in edges { placed[placements[at].shard].push(edge) }
  placed
}

// A shard's edges, with their local numbers turned back into nodes.
pub fn named_edges<Node: Copy + Owned>(shard: Shard<Node>) -> List<(Node, Node)> {
  shard.edges.map(edge => (shard.nodes[edge.source], shard.nodes[edge.target]))
}

pub fn edges_by_shard<Node: Key + Copy + Owned>(
  graph: Partition<Node>,
) -> List<List<(Node, Node)>> {
  graph.shards.map(shard => named_edges(shard))
}
