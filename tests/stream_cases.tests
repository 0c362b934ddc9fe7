// Small streams whose partitions are known exactly.
import edgeshard { Edge, Full, Placement, Sharder }
import ./helpers/notation { from_steps, masters_of, run_steps }

test "a loop counts twice toward its node's degree" {
  var sharder = Sharder<Text>.new(2, 10)
  expect sharder.add("a", "a").shard == 0
  expect sharder.add("b", "c").shard == 1
  expect sharder.add("a", "b") == Placement { shard: 1, edge: Edge { source: 2, target: 0 } }

  graph = sharder.finish()
  expect graph.replicas_of("a").size == 2 and graph.mirror_count() == 1
  expect masters_of(graph, "a") == [0]
}

test "a stream can be finished after a refusal" {
  var sharder = Sharder<Text>.new(2, 1)
  run_steps(edit sharder, "a-b a-b")
  expect sharder.add("c", "a") fails Full { shard_count: 2, capacity: 1 }
  run_steps(edit sharder, "a@1 c@0")

  graph = sharder.finish()
  expect graph.node_count() == 2 and graph.mirror_count() == 2
  expect masters_of(graph, "a b c") == [1, 0, none]
}

test "a shard's peers aren't sorted" {
  shard = from_steps(3, 1, "a-b b-c a-d a@2 b@1").shards[0]
  expect shard.sends(:gather).keys() == [2, 1] and shard.sends(:gather).values() == [[0], [1]]
  expect shard.receives(:gather).is_empty()
}

test "a copy of a stream is separate from it" {
  var original = Sharder<Text>.new(2, 2)
  run_steps(edit original, "h-a h-b h-c")

  var duplicate = copy original
  duplicate.set_home("h", 1)
  early = duplicate.finish()
  expect early.node_count() == 4 and masters_of(early, "h") == [1]

  expect original.add("h", "d") == Placement { shard: 1, edge: Edge { source: 0, target: 2 } }
  whole = original.finish()
  expect whole.node_count() == 5 and masters_of(whole, "h") == [0]
}
