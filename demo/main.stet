// Counts the flights at each airport, on three shards that each see only their own flights.
import edgeshard { Phase, Shard, Sharder }

const flights: List<(Text, Text)> = [
  ("Oslo", "Bergen"),
  ("Rome", "Milan"),
  ("Porto", "Lisbon"),
  ("London", "Oslo"),
  ("London", "Bergen"),
  ("London", "Rome"),
  ("London", "Milan"),
  ("London", "Porto"),
  ("Lisbon", "London"),
]

fn count_flights(shard: Shard<Text>) -> List<Int> {
  var counts = List.filled(shard.nodes.size, 0)
  for edge in shard.edges {
    counts[edge.source] += 1
    counts[edge.target] += 1
  }

  counts
}

// A message holds nothing but values, since both ends know which nodes they're for. In a real
// program, this is where it would cross the network.
fn exchange(shards: [Shard<Text>], phase: Phase, edit counts: [List<Int>]) {
  for sender in shards {
    for peer, locals in sender.sends(phase) {
      message = locals.map(local => counts[sender.index][local])

      for at, local in shards[peer].receives(phase)[sender.index] {
        match phase {
          :gather => counts[peer][local] += message[at]
          :spread => counts[peer][local] = message[at]
        }
      }
    }
  }
}

fn main() {
  var sharder = Sharder<Text>.new(3, edgeshard.capacity_for(flights.size, 3))
  for (origin, destination) in flights { sharder.add(origin, destination) }
  graph = sharder.finish()

  var counts = graph.shards.map(count_flights)
  exchange(graph.shards, :gather, edit counts)
  exchange(graph.shards, :spread, edit counts)

  for shard in graph.shards {
    Console.print("shard {shard.index} has {shard.edges.size} flights")
    for local, airport in shard.nodes {
      role = if shard.is_master(local) { "master" } else { "mirror" }
      Console.print("  {airport} ({role}): {counts[shard.index][local]} in all")
    }
  }
}
