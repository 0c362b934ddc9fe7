// Checks finished partitions against the rules, and that the type of a node changes nothing, in the
// stream or in improving.
import random
import ./helpers/checks { check_partition }
import ./helpers/drawn { Few, Name, as_edges }
import ./helpers/graphs { edges_as_placed, sharded, streamed }

fn check_rules<Node: Key + Copy + Owned>(shard_count: Int, capacity: Int, edges: [(Node, Node)]) {
  (graph, placements) = streamed<Node>(shard_count, capacity, edges)
  check_partition(graph, capacity, edges_as_placed<Node>(shard_count, edges, placements))
}

test "small graphs keep the rules" (count: Few, spare: Name, edges: List<(Name, Name)>) {
  check_rules(count, edges.size.ceil_div(count) + spare, as_edges(edges))
}

test "a graph with hubs keeps the rules when it fills every shard" {
  var rng = random.new(7)
  edges = List.filled_by(1400, _ => (rng.below(1 + rng.below(20)), rng.below(400)))
  count = each(1, 7, 70, 1400)
  check_rules(count, 1400 / count, edges)
}

// Renames a small graph's nodes to these, which have to be distinct. The rules have to hold, and
// nothing but the names may differ from the same graph with numbers for nodes.
fn check_names<Node: Key + Copy + Owned>(names: [Node], picks: [(Name, Name)]) {
  numbered = picks.map(((source, target)) => (source % names.size, target % names.size))
  named = numbered.map(((source, target)) => (names[source], names[target]))
  capacity = picks.size.ceil_div(3)
  check_rules<Node>(3, capacity, named)

  graph = sharded<Node>(3, capacity, named)
  for index, plain in sharded<Int>(3, capacity, numbered).shards {
    shard = graph.shards[index]
    expect shard.nodes == plain.nodes.map(number => names[number])
    expect shard.edges == plain.edges and shard.masters == plain.masters
  }

  (better, moves) = graph.improve()
  (better_numbered, numbered_moves) = sharded<Int>(3, capacity, numbered).improve()
  expect moves == numbered_moves
  for index, plain in better_numbered.shards {
    expect better.shards[index].nodes == plain.nodes.map(number => names[number])
    expect better.shards[index].masters == plain.masters
  }

  for number, name in names {
    is_used = numbered.any(edge => edge.0 == number or edge.1 == number)
    expect (graph.master_of(name) is not none) == is_used
    expect graph.replicas_of(name).is_empty() == not is_used
  }
}

data Account { bank: Text, number: Int }
type Vertex = root | user(Int) | group(Int) | page(Text)

test "a node can be a tuple, a record or a variant" (picks: List<(Name, Name)>) {
  check_names<(Int, Int)>([(0, 0), (0, 1), (1, 0), (-1, 0)], picks)
  check_names<Vertex>([:root, :user(0), :group(0), :user(1), :page("")], picks)
  check_names<Account>(
    [
      Account { bank: "", number: 0 },
      Account { bank: "a", number: 0 },
      Account { bank: "a", number: 1 },
    ],
    picks,
  )
}

test "a node can be a list, an array or a shared value" (picks: List<(Name, Name)>) {
  check_names<List<u8>>([[], [0], [0, 0], [255]], picks)
  check_names<[u8; 2]>([[0, 0], [0, 1], [1, 0]], picks)
  check_names<Frozen<Text>>([Frozen.of(""), Frozen.of("a"), Frozen.of("b")], picks)
}

test "a node can be any integer, text or other simple value" (picks: List<(Name, Name)>) {
  check_names<Int>([Int.min_value(), -1, 0, 1 << 32, Int.max_value()], picks)
  check_names<u8>([0, 1, 255], picks)
  check_names<Text>(["", "a", "A", "a ", "é", "long ".repeat(20)], picks)
  check_names<Char>(['a', 'é', '中'], picks)
  check_names<Bool>([false, true], picks)
}

test "a node that's none isn't taken for a missing one" (picks: List<(Name, Name)>) {
  check_names<Int?>([none, 0, 1], picks)
}
