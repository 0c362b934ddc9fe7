// Runs three experiments on the masters of a large graph. Each prints what it counted, in the
// README's words.
import edgeshard { Partition, Placement, capacity_for }
import ./linear_checks { check, check_partition }
import ../helpers/graphs { edges_by_shard, streamed }
import ../helpers/streams

const shard_count = 32

type Homes = Map<Int, Int>

fn stream_with(homes: Homes, edges: [(Int, Int)]) -> (Partition<Int>, List<Placement>) {
  capacity = capacity_for(edges.size, shard_count, slack_percent: 5)
  streamed(shard_count, capacity, edges, homes: homes.map((node, shard) => (node, shard)))
}

// `graph` has these homes, and `plain` is the same graph with none.
fn check_against_plain(graph: Partition<Int>, plain: Partition<Int>, homes: Homes) {
  check_partition(graph, edges_by_shard(plain))
  for node, home in homes {
    if graph.replicas_of(node).any(replica => replica.shard == home) {
      check(is_at_home(graph, node, home), "a master is at home if it has an edge there")
    }
  }
}

fn is_at_home(graph: Partition<Int>, node: Int, home: Int) -> Bool {
  graph.master_of(node)?.shard == u32(home)
}

fn share_at_home(graph: Partition<Int>, homes: Homes) -> Text {
  at_home = homes.count((node, home) => is_at_home(graph, node, home))
  "{at_home.with_commas()} of {homes.size.with_commas()}"
}

fn master_range(graph: Partition<Int>) -> Text {
  counts = graph.shards.map(shard => shard.masters.count(master => master.shard == shard.index))
  sorted = counts.sorted()
  "{sorted[0].with_commas()} to {sorted[shard_count - 1].with_commas()}"
}

// Improving leaves the masters uneven, even when there are no homes.
fn report_without_homes(edges: [(Int, Int)]) {
  (plain, _) = stream_with(Homes(), edges)
  Console.print("has {master_range(plain)} before, and {master_range(plain.improve().0)} after")
}

// A user chooses machines without knowing where the edges will go.
fn report_homes_chosen_first(edges: [(Int, Int)]) {
  (plain, _) = stream_with(Homes(), edges)
  var homes = Homes()
  for shard in plain.shards {
    for node in shard.nodes { homes[node] = node % shard_count }
  }

  (graph, _) = stream_with(homes, edges)
  check_against_plain(graph, plain, homes)
  Console.print("only {share_at_home(graph, homes)} masters are at home")
}

// Each node's home is the highest-numbered shard that it's on, so all apply until it's improved.
fn report_homes_after_improving(edges: [(Int, Int)]) {
  (plain, plain_placements) = stream_with(Homes(), edges)
  var homes = Homes()
  for shard in plain.shards {
    for node in shard.nodes { homes[node] = shard.index }
  }

  (graph, placements) = stream_with(homes, edges)
  check(placements == plain_placements, "homes move no edge of the stream")
  check(homes.all((node, home) => is_at_home(graph, node, home)), "every master is at home")
  check_against_plain(graph, plain, homes)

  (plain_better, plain_moves) = plain.improve()
  (better, moves) = graph.improve()
  check(moves == plain_moves, "homes move no edge in improving")
  check_against_plain(better, plain_better, homes)
  Console.print("{share_at_home(better, homes)} masters are still at home")
}

fn main() {
  edges = streams.power_law(1_000_000, 1)
  report_without_homes(edges)
  report_homes_chosen_first(edges)
  report_homes_after_improving(edges)
}
