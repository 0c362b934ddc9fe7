// Checks a large partition against the rules. This takes linear time, which the checks in
// tests/helpers/checks.tests don't.
import edgeshard { Moves, Partition, Phase, Replica, Shard }
import ../helpers/graphs { named_edges }

pub fn check(holds: Bool, rule: Str) {
  if not holds { panic("a rule is broken: {rule}") }
}

pub fn checked_improvement(graph: Partition<Int>) -> (Partition<Int>, Moves) {
  (better, moves) = graph.improve()
  check(better.mirror_count() < graph.mirror_count() or moves.moved_count == 0, "never worse")

  loads = graph.shards.map(shard => shard.edges.size).sorted()
  check(
    better.shards.all(shard => loads[0] <= shard.edges.size <= loads[loads.size - 1]),
    "never less even",
  )

  var placed = List.filled(graph.shards.size, List<(Int, Int)>())
  var flows = Map<(u32, u32), Int>()
  for shard in graph.shards {
    for position, edge in named_edges(shard) {
      to = moves.new_places[shard.index][position]
      check(to.position == placed[to.shard].size, "edges are in order of their old places")
      placed[to.shard].push(edge)
      flows.increment((shard.index, to.shard))
    }
  }

  for (a, b), count in flows {
    staying = (flows.get((a, a)) else 0) + (flows.get((b, b)) else 0)
    check(count + (flows.get((b, a)) else 0) <= staying, "no needless moves")
  }

  check_partition(better, placed)
  (better, moves)
}

// `placed` has the edges that each shard should have, in order.
pub fn check_partition(graph: Partition<Int>, placed: [List<(Int, Int)>]) {
  var degrees = Map<Int, Int>()
  for edges in placed {
    for (source, target) in edges {
      degrees.increment(source)
      degrees.increment(target)
    }
  }

  check(graph.shards.size == placed.size, "shard count")
  check(graph.node_count() == degrees.size, "node count")
  for index, shard in graph.shards { check_local_graph(shard, placed[index]) }
  check_one_master_each(graph)
  check_exchange(graph, degrees)
}

fn check_local_graph(shard: Shard<Int>, placed: [(Int, Int)]) {
  check(named_edges(shard) == placed, "a shard has just the edges that it was given")

  var touched = Set<Int>()
  for (source, target) in placed { touched.extend([source, target]) }
  check(shard.nodes == touched.keys(), "a shard numbers just the nodes that its edges touch")
}

fn check_one_master_each(graph: Partition<Int>) {
  var masters = Map<Int, Replica>()
  for shard in graph.shards {
    for local, node in shard.nodes {
      if not shard.is_master(local) { continue }
      check(not masters.has(node), "no node has two masters")
      masters[node] = Replica { shard: shard.index, local: u32(local) }
    }
  }

  for shard in graph.shards {
    for local, node in shard.nodes {
      check(masters.get(node) == shard.masters[local], "every copy knows its master")
      check(graph.master_of(node) == shard.masters[local], "master_of finds the master")
    }
  }
}

// Counts degrees shard by shard. A value that was lost or gathered twice would give a wrong total.
fn check_exchange(graph: Partition<Int>, expected: Map<Int, Int>) {
  var degrees = graph.shards.map(shard => List.filled(shard.nodes.size, 0))
  for shard in graph.shards {
    for edge in shard.edges {
      degrees[shard.index][edge.source] += 1
      degrees[shard.index][edge.target] += 1
    }
  }

  for phase in [Phase.gather, :spread] {
    var value_count = 0
    for sender in graph.shards {
      for peer, sent in sender.sends(phase) {
        receiver = graph.shards[peer]
        received = receiver.receives(phase)[sender.index]
        check(
          sent.map(local => sender.nodes[local]) == received.map(local => receiver.nodes[local]),
          "send and receive lists match",
        )

        value_count += sent.size
        for at, local in received {
          value = degrees[sender.index][sent[at]]
          degrees[peer][local] = if phase == :gather { degrees[peer][local] + value } else { value }
        }
      }
    }

    check(value_count == graph.mirror_count(), "a phase sends one value for each mirror")
  }

  for shard in graph.shards {
    check(degrees[shard.index] == shard.nodes.map(node => expected[node]), "no value is lost")
  }
}
