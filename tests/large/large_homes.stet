// Gives every node of a large graph a home, and checks the results against the rules. It prints
// counts of masters, in the README's words.
import edgeshard { Partition, Placement, Sharder, capacity_for }
import ./linear_checks { check, check_partition }
import ../helpers/streams

const shard_count = 32

fn sharded(edges: [(Int, Int)], homes: Map<Int, u32>) -> (Partition<Int>, List<Placement>) {
  capacity = capacity_for(edges.size, shard_count, slack_percent: 5)
  var sharder = Sharder<Int>.new(shard_count, capacity)
  for node, shard in homes { sharder.set_home(node, shard) }

  var placements = List<Placement>()
  for (source, target) in edges { placements.push(sharder.add(source, target)) }
  (sharder.finish(), placements)
}

// `graph` has these homes, and `plain` is the same graph with none.
fn check_homes(graph: Partition<Int>, plain: Partition<Int>, homes: Map<Int, u32>) {
  placed = plain.shards.map(shard => {
    shard.edges.map(edge => (shard.nodes[edge.source], shard.nodes[edge.target]))
  })

  check_partition(graph, placed)
  for node, home in homes {
    if graph.replicas_of(node).any(replica => replica.shard == home) {
      check(graph.master_of(node)?.shard == home, "a master is at home if it has an edge there")
    }
  }
}

fn master_range(graph: Partition<Int>) -> Text {
  counts = graph.shards.map(shard => shard.masters.count(master => master.shard == shard.index))
  sorted = counts.sorted()
  "{sorted[0].with_commas()} to {sorted[shard_count - 1].with_commas()}"
}

// A user chooses machines without knowing where the edges will go.
fn report_homes_chosen_first(edges: [(Int, Int)], plain: Partition<Int>) {
  var homes = Map<Int, u32>()
  for shard in plain.shards {
    for node in shard.nodes { homes[node] = u32(node % shard_count) }
  }

  (graph, _) = sharded(edges, homes)
  check_homes(graph, plain, homes)
  at_home = homes.count((node, home) => graph.master_of(node)?.shard == home)
  Console.print("only {at_home.with_commas()} of {homes.size.with_commas()} masters are at home")
}

fn main() {
  edges = streams.power_law(1_000_000, 1)
  (plain, plain_placements) = sharded(edges, Map())

  // Each node's home is the highest-numbered shard that it's on.
  var homes = Map<Int, u32>()
  for shard in plain.shards {
    for node in shard.nodes { homes[node] = shard.index }
  }

  (graph, placements) = sharded(edges, homes)
  check(placements == plain_placements, "homes move no edge of the stream")
  check(homes.all((node, home) => graph.master_of(node)?.shard == home), "every master is at home")
  check_homes(graph, plain, homes)

  (plain_better, plain_moves) = plain.improve()
  (better, moves) = graph.improve()
  check(moves == plain_moves, "homes move no edge in improving")
  check_homes(better, plain_better, homes)

  Console.print("has {master_range(plain)} before, and {master_range(plain_better)} after")
  report_homes_chosen_first(edges, plain)
  at_home = homes.count((node, home) => better.master_of(node)?.shard == home)
  Console.print("{at_home.with_commas()} of {homes.size.with_commas()} masters are still at home")
}
