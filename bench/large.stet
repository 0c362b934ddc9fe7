// Shards large streams, checks the results against the rules, and prints their mirrors. The checks
// take linear time, which those in tests/rules.tests don't.
import edgeshard { Partition, Phase, Replica, Shard, ShardCount, Sharder, capacity_for }
import ./streams

fn check(holds: Bool, rule: Str) {
  if not holds { panic("a rule is broken: {rule}") }
}

fn checked_mirror_count(edges: [(Int, Int)], shard_count: ShardCount, has_lead: Bool) -> Int {
  capacity = capacity_for(edges.size, shard_count, slack_percent: 5)
  lead = capacity / 20 + 1
  var sharder = if has_lead {
    Sharder<Int>.new(shard_count, capacity, max_lead: lead)
  } else {
    Sharder<Int>.new(shard_count, capacity)
  }

  var placed = List.filled(shard_count, List<(Int, Int)>())
  var degrees = Map<Int, Int>()
  for (source, target) in edges {
    placed[sharder.add(source, target).shard].push((source, target))
    degrees.increment(source)
    degrees.increment(target)
  }

  graph = sharder.finish()
  loads = graph.shards.map(shard => shard.edges.size).sorted()
  check(loads.size == shard_count and loads[shard_count - 1] <= capacity, "capacity")
  check(not has_lead or loads[shard_count - 1] - loads[0] <= lead, "lead")
  check(graph.node_count() == degrees.size, "node count")
  for index, shard in graph.shards { check_local_graph(shard, placed[index]) }
  check_masters(graph)
  check_exchange(graph, degrees)
  graph.mirror_count()
}

fn check_local_graph(shard: Shard<Int>, placed: [(Int, Int)]) {
  named = shard.edges.map(edge => (shard.nodes[edge.source], shard.nodes[edge.target]))
  check(named == placed, "a shard has just the edges that it was given")

  var touched = Set<Int>()
  for (source, target) in placed { touched.extend([source, target]) }
  check(shard.nodes == touched.keys(), "a shard numbers just the nodes that its edges touch")
}

fn check_masters(graph: Partition<Int>) {
  var masters = Map<Int, Replica>()
  for shard in graph.shards {
    for local, node in shard.nodes {
      if not shard.is_master(local) { continue }
      check(not masters.has(node), "no node has two masters")
      masters[node] = Replica { shard: shard.index, local: u32(local) }
    }
  }

  for shard in graph.shards {
    for local, node in shard.nodes {
      check(masters.get(node) == shard.masters[local], "every copy knows its master")
      check(graph.master_of(node) == shard.masters[local], "master_of finds the master")
    }
  }
}

// Counts degrees shard by shard. A value that was lost or gathered twice would give a wrong total.
fn check_exchange(graph: Partition<Int>, expected: Map<Int, Int>) {
  var degrees = graph.shards.map(shard => List.filled(shard.nodes.size, 0))
  for shard in graph.shards {
    for edge in shard.edges {
      degrees[shard.index][edge.source] += 1
      degrees[shard.index][edge.target] += 1
    }
  }

  for phase in [Phase.gather, :spread] {
    var value_count = 0
    for sender in graph.shards {
      for peer, sent in sender.sends(phase) {
        receiver = graph.shards[peer]
        received = receiver.receives(phase)[sender.index]
        check(
          sent.map(local => sender.nodes[local]) == received.map(local => receiver.nodes[local]),
          "send and receive lists match",
        )

        value_count += sent.size
        for at, local in received {
          value = degrees[sender.index][sent[at]]
          degrees[peer][local] = if phase == :gather { degrees[peer][local] + value } else { value }
        }
      }
    }

    check(value_count == graph.mirror_count(), "a phase sends one value for each mirror")
  }

  for shard in graph.shards {
    check(degrees[shard.index] == shard.nodes.map(node => expected[node]), "no value is lost")
  }
}

// Prints a row of the README's table.
fn report(stream: Str, shard_count: ShardCount, edges: [(Int, Int)]) {
  without_lead = checked_mirror_count(edges, shard_count, has_lead: false).with_commas()
  with_lead = checked_mirror_count(edges, shard_count, has_lead: true).with_commas()
  Console.print("| {stream} | {shard_count} | {without_lead} | {with_lead} |")
}

fn main() {
  power_law = streams.power_law(1_000_000, 1)
  report("250,000 followers of 4 hubs, shuffled", 8, streams.followers(250_000, 1))
  report("The same, one follower after another", 8, streams.followers_in_order(250_000))
  report("Power law, in random order", 32, power_law)
  report("Power law, sorted by source", 32, power_law.sorted_by(edge => edge.0))
  report("A grid 1,000 wide, row by row", 32, streams.grid(1000, 500))

  // Each shard takes a run of 6 edges. If an edge's cost grew with the number of shards, and not
  // just with its endpoints' copies, this would run out of time.
  path = List.filled_by(2_000_000, step => (step, step + 1))
  mirror_count = checked_mirror_count(path, 400_000, has_lead: false)
  check(mirror_count == path.size.ceil_div(6) - 1, "a path is only cut where a shard fills")
}
