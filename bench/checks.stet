// Checks a large partition against the rules. This takes linear time, which the checks in
// tests/rules.tests don't.
import edgeshard { Partition, Phase, Replica, Shard }

pub fn check(holds: Bool, rule: Str) {
  if not holds { panic("a rule is broken: {rule}") }
}

// `placed` has the edges that each shard should have, in order.
pub fn check_partition(graph: Partition<Int>, placed: [List<(Int, Int)>]) {
  var degrees = Map<Int, Int>()
  for edges in placed {
    for (source, target) in edges {
      degrees.increment(source)
      degrees.increment(target)
    }
  }

  check(graph.shards.size == placed.size, "shard count")
  check(graph.node_count() == degrees.size, "node count")
  for index, shard in graph.shards { check_local_graph(shard, placed[index]) }
  check_masters(graph)
  check_exchange(graph, degrees)
}

fn check_local_graph(shard: Shard<Int>, placed: [(Int, Int)]) {
  named = shard.edges.map(edge => (shard.nodes[edge.source], shard.nodes[edge.target]))
  check(named == placed, "a shard has just the edges that it was given")

  var touched = Set<Int>()
  for (source, target) in placed { touched.extend([source, target]) }
  check(shard.nodes == touched.keys(), "a shard numbers just the nodes that its edges touch")
}

fn check_masters(graph: Partition<Int>) {
  var masters = Map<Int, Replica>()
  for shard in graph.shards {
    for local, node in shard.nodes {
      if not shard.is_master(local) { continue }
      check(not masters.has(node), "no node has two masters")
      masters[node] = Replica { shard: shard.index, local: u32(local) }
    }
  }

  for shard in graph.shards {
    for local, node in shard.nodes {
      check(masters.get(node) == shard.masters[local], "every copy knows its master")
      check(graph.master_of(node) == shard.masters[local], "master_of finds the master")
    }
  }
}

// Counts degrees shard by shard. A value that was lost or gathered twice would give a wrong total.
fn check_exchange(graph: Partition<Int>, expected: Map<Int, Int>) {
  var degrees = graph.shards.map(shard => List.filled(shard.nodes.size, 0))
  for shard in graph.shards {
    for edge in shard.edges {
      degrees[shard.index][edge.source] += 1
      degrees[shard.index][edge.target] += 1
    }
  }

  for phase in [Phase.gather, :spread] {
    var value_count = 0
    for sender in graph.shards {
      for peer, sent in sender.sends(phase) {
        receiver = graph.shards[peer]
        received = receiver.receives(phase)[sender.index]
        check(
          sent.map(local => sender.nodes[local]) == received.map(local => receiver.nodes[local]),
          "send and receive lists match",
        )

        value_count += sent.size
        for at, local in received {
          value = degrees[sender.index][sent[at]]
          degrees[peer][local] = if phase == :gather { degrees[peer][local] + value } else { value }
        }
      }
    }

    check(value_count == graph.mirror_count(), "a phase sends one value for each mirror")
  }

  for shard in graph.shards {
    check(degrees[shard.index] == shard.nodes.map(node => expected[node]), "no value is lost")
  }
}
